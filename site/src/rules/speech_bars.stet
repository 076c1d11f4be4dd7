// Speech as the timeline's lanes show it, in the recording's time.
import ./kept { Kept }
import ./pace { Pace }
import ./span { Span }
import ./trims { Trims }
import ./turns { Turn }

pub data SpeechBar { person: Text, span: Span, is_ignored: Bool }

// Kept speech is ignored if the finished video ignores it. Under a trim, it's as it was recorded.
pub fn of(
  recorded: [Turn],
  finished: [Turn],
  trims: Trims,
  kept: Kept,
  pace: Pace,
) -> List<SpeechBar> {
  trimmed = recorded.flat_map(turn => {
    bars_of(turn, trims.list.filter_map(trim => trim.shared_with(turn.span)), pace)
  })

  heard = finished.flat_map(turn => bars_of(turn, kept.recorded_spans(turn.span), pace))
  var bars = List<SpeechBar>()
  for next in (trimmed + heard).sorted_by(it => (it.person[..], it.span.from)) {
    if edit bars.last() is some(last)
        and last.person == next.person
        and last.is_ignored == next.is_ignored
        and last.span.to == next.span.from {
      last.span = Span { from: last.span.from, to: next.span.to }
    } else {
      bars.push(next)
    }
  }

  bars
}

fn bars_of(turn: Turn, spans: [Span], pace: Pace) -> List<SpeechBar> {
  spans.map(span => SpeechBar { person: turn.person, span, is_ignored: turn.is_interjection(pace) })
}
