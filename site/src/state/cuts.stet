// Moving the cut between two layouts, or an end of a trim, by typing its time or by dragging it.
import ../rules/overrides { Overrides }
import ../rules/span { Time }
import ../rules/track { Clip }
import ./editor
import ./playback
import ./store
import ./trimming

// What can be moved. A layout has no cut where it meets a trim, or at either end of the track.
pub type Edge = cut(left: Clip, right: Clip) | trim(trimming.End)

// A drag leaves each neighbor at least this many milliseconds, so that it can still be grabbed.
const sliver = 500

type Drag { left: Clip, right: Clip, to: Time } where left.span.from < to < right.span.to

var drag: Drag? = none

pub live is_dragging = @drag is not none

// The overrides as they'd be if the cut were dropped now. Nothing is saved until it is.
pub live previewed = with_drag(store.demo.overrides, @drag)

fn with_drag(take overrides: Overrides, drag: Drag?) -> Overrides {
  if drag is some(held) { overrides.move_cut(held.left, held.right, held.to) }
  overrides
}

// Returns false if that time isn't inside the two layouts.
pub fn move(left: Clip, right: Clip, to: Time) -> Bool {
  if not (left.span.from < to < right.span.to) { return false }
  store.change_overrides(overrides => overrides.move_cut(left, right, to))
  true
}

pub fn grab(left: Clip, right: Clip) { @drag = Drag { left, right, to: left.span.to } }

// The cut snaps to anything in the log that's within `reach`, and to where it was.
pub fn drag_to(at: Time, reach: Int) {
  held = copy (@drag else return)
  speech = editor.call.speech.flat_map(it => [it.span.from, it.span.to])
  near = (editor.call.comings_and_goings() + speech).filter(it => (it - at).abs() <= reach)
  was = held.left.span.to
  wanted = if (was - at).abs() <= reach { was } else { near.min_by(it => (it - at).abs()) else at }
  to = wanted.clamp(min(was, held.left.span.from + sliver), max(was, held.right.span.to - sliver))
  @drag = Drag { ..held, to }
  playback.seek(to)
}

pub fn drop() {
  held = @drag.take() else return
  _ = move(held.left, held.right, held.to)
}

pub fn cancel() { @drag = none }

// The two layouts that were grabbed may be gone once the demo has changed.
task cancel_when_outdated {
  restart on store.demo

  cancel()
}
