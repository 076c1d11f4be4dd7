// What an organizer can do to the layout at the playhead.
import ../rules/layout { Layout }
import ../rules/overrides { Overrides }
import ../rules/pins { Pin }
import ../rules/span { Time }
import ../rules/track { Clip }
import ./editor
import ./playback
import ./store

// A split goes where the clock says, which shows tenths of a second.
pub live split_at: Time = playback.playhead / 100 * 100

pub live is_pinned = playback.clip?.origin == :pinned
pub live has_any = editor.overrides != Overrides()
pub live can_split = playback.clip is some(clip) and clip.span.from < @split_at < clip.span.to

pub live can_join = playback.previous_clip is some(left)
  and playback.clip is some(right)
  and editor.overrides.can_join(left, right)

pub fn split() {
  if not @can_split { return }
  (clip, at) = (playback.clip else return, @split_at)
  store.change_overrides(overrides => overrides.split(clip, at))
}

pub fn join() {
  if not @can_join { return }
  (left, right) = (playback.previous_clip else return, playback.clip else return)
  store.change_overrides(overrides => overrides.join(left, right))
}

pub fn toggle_pin() {
  clip = playback.clip else return
  if @is_pinned {
    store.change_overrides(overrides => overrides.unpin(clip.span))
  } else {
    pin(clip.layout)
  }
}

// Playing stops, so that the next edit is to this same range.
pub fn pin(layout: Layout) {
  piece = Clip { ..(playback.clip else return), layout }
  store.change_overrides(overrides => overrides.pin(Pin {
    span: overrides.whole_of(piece),
    layout,
  }))

  playback.pause()
  playback.show(piece.span)
}

pub fn clear_all() { store.change_overrides(overrides => overrides = Overrides()) }
