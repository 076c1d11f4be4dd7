// Moving the cut between two layouts, or an end of a trim, by typing its time or by dragging it.
import ../rules/overrides { Overrides }
import ../rules/span { Time }
import ../rules/track { Clip }
import ../rules/trims { Trims }
import ./editor
import ./playback
import ./store
import ./trimming

// What can be moved. A layout has no cut where it meets a trim, or at either end of the track.
pub type Edge = cut(left: Clip, right: Clip) | trim(trimming.End)

// A drag leaves each neighbor at least this many milliseconds, so that it can still be grabbed.
const sliver = 500

type Drag { edge: Edge, to: Time }
  where edge is not :cut(left, right) or left.span.from < to < right.span.to

var drag: Drag? = none

pub live is_dragging = @drag is not none

// The overrides and trims as they'd be if the edge were dropped now. Nothing is saved until it is.
pub live previewed = with_drag(store.demo.overrides, @drag)
pub live previewed_trims = trims_with_drag(store.demo.trims, @drag, editor.length)

fn with_drag(take overrides: Overrides, drag: Drag?) -> Overrides {
  if drag is some(held) and held.edge is :cut(left, right) {
    overrides.move_cut(left, right, held.to)
  }

  overrides
}

// A trim stays where it was while it's dragged to where it would be refused.
fn trims_with_drag(trims: Trims, drag: Drag?, length: Time) -> Trims {
  some(Drag { edge: :trim(end), to }) = drag else return trims
  end.moved(to, trims, length) catch _ { trims }
}

// Returns false if that time isn't inside the two layouts.
pub fn move(left: Clip, right: Clip, to: Time) -> Bool {
  if not (left.span.from < to < right.span.to) { return false }
  store.change_overrides(overrides => overrides.move_cut(left, right, to))
  true
}

fn Edge.at(self) -> Time {
  match self {
    :cut(left, _) => left.span.to
    :trim(end) => end.at()
  }
}

pub fn grab(edge: Edge) { @drag = Drag { edge, to: edge.at() } }

// The edge snaps to anything in the log that's within `reach`, and to where it was. A trim that
// runs past the end of the demo is held by that end.
pub fn drag_to(at: Time, reach: Int) {
  held = copy (@drag else return)
  speech = editor.call.speech.flat_map(it => [it.span.from, it.span.to])
  near = (editor.call.comings_and_goings() + speech).filter(it => (it - at).abs() <= reach)
  was = held.edge.at()
  is_back = (min(was, editor.length) - at).abs() <= reach
  wanted = if is_back { was } else { near.min_by(it => (it - at).abs()) else at }
  to = match held.edge {
    :cut(left, right) =>
      wanted.clamp(min(was, left.span.from + sliver), max(was, right.span.to - sliver))
    :trim(_) => wanted
  }

  @drag = Drag { ..held, to }
  playback.seek(to)
}

pub fn drop() {
  held = @drag.take() else return
  match held.edge {
    :cut(left, right) => _ = move(left, right, held.to)
    :trim(end) => if trimming.move(end, held.to) is some(refusal) { trimming.explain(refusal) }
  }
}

pub fn cancel() { @drag = none }

// The edge that was grabbed may be gone once the demo has changed.
task cancel_when_outdated {
  restart on store.demo

  cancel()
}
