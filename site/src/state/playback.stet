// The playhead.
import ../rules/span { Span, Time, max_time }
import ./editor
import ./store

pub const speeds = [1, 2, 4, 8]

var position: Time = 0
pub var is_playing = false
pub var speed = 1

// The track may have become shorter since the playhead was put in place.
pub live playhead: Time = min(@position, editor.length)

// The very end belongs to no clip, so the last frame is shown there.
pub live shown_at: Time = max(0, min(@position, editor.length - 1))

// The playhead is in either a clip or a trim.
pub live clip = editor.clips.first_where(it => it.span.has(@shown_at))
pub live trim = editor.trims.list.first_where(it => it.has(@shown_at) and editor.length > 0)

// All of the layout that the clip is a piece of, in the finished video's time.
pub live whole_clip =
  editor.video.clips.first_where(it => it.span.has(editor.video.kept.finished_time(@shown_at)))

// The clip's neighbors, unless a trim is in between.
pub live previous_clip = editor.clips.first_where(it => it.span.to == @clip?.span.from)
pub live next_clip = editor.clips.first_where(it => it.span.from == @clip?.span.to)

pub fn seek(at: Int) { @position = at.clamp(0, max_time) }

pub fn pause() { @is_playing = false }

pub fn toggle() {
  if @is_playing { return pause() }
  kept = editor.video.kept
  if kept.length() == 0 { return }
  at = kept.finished_time(@playhead)
  seek(kept.recorded_time(if at == kept.length() { 0 } else { at }))
  @is_playing = true
}

pub fn set_speed(chosen: Int) { @speed = chosen }

// Goes to a moment of the span at which its tiles have settled, unless the playhead is at one. At
// its very start, a layout still looks like the one before.
pub fn show(span: Span) {
  kept = editor.video.kept
  shown = kept.finished_span(span) else {
    // It's a trim, so any moment will do.
    if not span.has(@shown_at) { seek(span.from) }
    return
  }

  settled = editor.segments
    .filter(it => it.is_settled)
    .filter_map(it => it.span.shared_with(shown))
    .flat_map(it => kept.recorded_spans(it))
  if not settled.any(it => it.has(@playhead)) { seek(settled.first()?.from else span.from) }
}

pub fn go_to_previous_clip() {
  if editor.clips.last_where(it => it.span.to <= @shown_at) is some(clip) {
    show(clip.span)
  } else {
    seek(0)
  }
}

pub fn go_to_next_clip() {
  if editor.clips.first_where(it => it.span.from > @shown_at) is some(clip) {
    show(clip.span)
  } else {
    seek(editor.length)
  }
}

task rewind_for_another_demo {
  restart on store.demo.id

  pause()
  seek(0)
}

task play {
  run while @is_playing

  var last_frame = await Window.next_frame()
  loop {
    now = await Window.next_frame()

    // A hidden tab gets no frames, and shouldn't jump ahead when it's shown again.
    elapsed = (now.round() - last_frame.round()).to_int_clamped(0, 250)
    last_frame = now

    // It runs on the finished video's clock, and so skips the trims.
    kept = editor.video.kept
    at = min(kept.finished_time(@playhead) + elapsed * @speed, kept.length())
    seek(kept.recorded_time(at))
    if at == kept.length() { pause() }
  }
}
