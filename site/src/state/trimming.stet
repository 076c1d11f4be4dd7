// Making and restoring trims.
import widgets/toasts
import ../rules/span { Time }
import ./editor
import ./edits
import ./playback
import ./store

// Like a split, a trim goes where the clock says. The very end is exact, or a sliver would be left.
live at: Time = if playback.playhead == editor.length { editor.length } else { edits.split_at }

pub fn trim_layout() {
  span = playback.clip?.span else return
  add(span.from, span.to)
}

pub fn trim_before() { add(0, @at) }

pub fn trim_after() { add(@at, editor.length) }

// Playing stops, or the playhead would skip what has just been trimmed.
fn add(from: Time, to: Time) {
  playback.pause()
  trims = store.demo.trims.with_trim(from, to, editor.length) catch refusal {
    toasts.show(refusal.reason, kind: :warning)
    return
  }

  store.set(:trims(trims))
}

pub fn restore() {
  trim = playback.trim else return
  store.set(:trims(store.demo.trims.without(trim)))
}
