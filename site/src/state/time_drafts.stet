// A time that's typed for a cut or a trim's end, from its first key until it's accepted or refused.
import ../rules/span { Time }
import ../rules/timecode { show }
import ../rules/trims
import ./cuts { Edge }
import ./trimming

// A press on the timeline selects another layout before the field loses the focus, so what's typed
// is kept with the edge that it was typed for.
pub data Draft { text: Text, edge: Edge, stage: Stage }

pub type Stage =
  | typed(last_refusal: Refusal?)  // It's in the field, and hasn't been entered.
  | left_behind                    // It's still to be entered, but the selection has moved on.
  | taken_back                     // Undo took it out of the field, and Redo would restore it.
  | refused(Refusal)               // To Undo and Redo, it's still only text.
  | accepted                       // It stays in the field until the demo or selection changes.

pub type Refusal =
  | outside_layouts(from: Time, to: Time)
  | not_a_time(example: Time)
  | bad_trim(trims.Refusal)

pub fn Refusal.message(self) -> Text {
  match self {
    :outside_layouts(from, to) => "Give a time between {show(from)} and {show(to)}."
    :not_a_time(example) => "Give a time, such as {show(example)}."
    :bad_trim(why) => why.reason
  }
}

// It's none if the field should show its edge's own time.
pub fn Draft.shown_text(self) -> Text? {
  if @stage is :left_behind | :taken_back { none } else { @text }
}

// The reason for a refusal stays up while the time is being corrected.
pub fn Draft.refusal(self) -> Refusal? {
  match @stage {
    :typed(last_refusal) => last_refusal
    :refused(refusal) => refusal
    :left_behind | :taken_back | :accepted => none
  }
}

pub fn Draft.after_selection_moves(self) -> Draft? {
  match @stage {
    :typed(_) => Draft { ..self, stage: :left_behind }
    :left_behind | :taken_back => self
    :refused(_) | :accepted => none
  }
}

// Moves the edge to the time that was typed, and returns that. It fails with a Refusal.
pub fn Draft.move_edge(self) -> Time {
  time = timecode.parse(@text)
  match @edge {
    :cut(left, right) => {
      if time is some(to) and cuts.move(left, right, to) { return to }
      fail Refusal.outside_layouts(left.span.from, right.span.to)
    }
    :trim(end) => {
      to = time else fail Refusal.not_a_time(end.at())
      if trimming.move(end, to) is some(why) { fail Refusal.bad_trim(why) }
      to
    }
  }
}
