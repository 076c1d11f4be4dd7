// Making, moving and restoring trims. None of that changes a pin or a split.
import widgets/toasts
import ../rules/span { Span, Time }
import ../rules/trims { Refusal, Trims }
import ./editor
import ./edits
import ./playback
import ./store

// Like a split, a trim goes where the clock says. The very end is exact, or a sliver would be left.
live at: Time = if playback.playhead == editor.length { editor.length } else { edits.split_at }

pub fn trim_layout() {
  span = playback.clip?.span else return
  add(span.from, span.to)
}

pub fn trim_before() { add(0, @at) }

pub fn trim_after() { add(@at, editor.length) }

// Playing stops, or the playhead would skip what has just been trimmed.
fn add(from: Time, to: Time) {
  claim never uses store.change_overrides

  playback.pause()
  trims = store.demo.trims.with_trim(from, to, editor.length) catch refusal {
    return explain(refusal)
  }

  store.set(:trims(trims))
}

// One end of a trim.
pub data End { trim: Span, is_start: Bool }

pub fn End.at(self) -> Time {
  if @is_start { @trim.from } else { @trim.to }
}

// The trims as they'd be with that end at another time.
pub fn End.moved(self, to: Time, trims: Trims, length: Time) -> Trims {
  if to == @at() { return trims }
  (from, until) = if @is_start { (to, @trim.to) } else { (@trim.from, to) }
  trims.without(@trim).with_trim(from, until, length)
}

pub fn move(end: End, to: Time) -> Refusal? {
  claim never uses store.change_overrides

  store.set(:trims(end.moved(to, store.demo.trims, editor.length) catch refusal { return refusal }))
  none
}

pub fn explain(refusal: Refusal) { toasts.show(refusal.reason, kind: :warning) }

pub fn restore() {
  claim never uses store.change_overrides

  trim = playback.trim else return
  store.set(:trims(store.demo.trims.without(trim)))
}
