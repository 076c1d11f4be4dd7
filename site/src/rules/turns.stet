// Groups speech into turns, and tells them from interjections such as "yeah".
import ./call { Call }
import ./pace { Pace }
import ./span { Span, second }

// A pause of up to this long is only a breath, and doesn't end a turn.
const breath = 1 * second

// `spoken` is the length of the turn without its pauses.
pub data Turn { person: Text, span: Span, spoken: Int }

pub fn Turn.is_interjection(self, pace: Pace) -> Bool { @spoken < pace.interjection }

// Returns the turns in the order in which they begin.
pub fn of(call: Call) -> List<Turn> {
  var turns = List<Turn>()
  for speech in call.speech.sorted_by(it => it.span.from) {
    previous = turns.find_last_where(turn => turn.person == speech.person)
    if previous is some(at) and speech.span.from <= turns[at].span.to + breath {
      turns[at].continue_with(speech.span)
    } else {
      turns.push(Turn { person: speech.person, span: speech.span, spoken: speech.span.length() })
    }
  }

  turns
}

fn Turn.continue_with(edit self, more: Span) {
  if more.to <= @span.to { return }
  @spoken += more.to - max(more.from, @span.to)
  @span = Span { from: @span.from, to: more.to }
}
