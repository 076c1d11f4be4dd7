// Groups speech into turns, and tells them from interjections such as "yeah".
import ./call { Call, Speech }
import ./pace { Pace }
import ./span { Span, second }

// A pause of up to this long is only a breath, and doesn't end a turn.
const breath = 1 * second

// `spoken` is the length of the turn without its pauses.
pub data Turn { person: Text, span: Span, spoken: Int }

pub fn Turn.is_interjection(self, pace: Pace) -> Bool { @spoken < pace.interjection }

// The turns that can change a layout.
pub fn that_count(call: Call, pace: Pace) -> List<Turn> {
  claim result == of(call).filter(turn => turn.spoken >= pace.interjection)

  of(call).filter(turn => not turn.is_interjection(pace))
}

// Whether the person ever says more than an interjection.
pub spec fn ever_has_floor(person: Text, call: Call, pace: Pace) -> Bool {
  any turn in that_count(call, pace) { turn.person == person }
}

// Whether that moment is within 8 s plus twice the minimum time of one of the person's turns.
pub spec fn is_near_a_turn(turns: [Turn], person: Text, at: Int, pace: Pace) -> Bool {
  any turn in turns {
    turn.person == person
      and turn.span.from - 8000 - 2 * pace.minimum <= at < turn.span.to + 8000 + 2 * pace.minimum
  }
}

pub proof fn only_speakers_have_the_floor(call: Call, pace: Pace) {
  claim every person: Text {
    not ever_has_floor(person, call, pace) or any speech in call.speech { speech.person == person }
  }
}

// Returns the turns in the order in which they begin.
pub fn of(call: Call) -> List<Turn> {
  // All speech is in a turn, so a line that reaches the limit is never ignored.
  claim every speech in call.speech {
    any turn in result { includes(turn, speech) }
  }

  claim every turn in result { is_from(turn, call.speech) }

  var turns = List<Turn>()
  in_order = call.speech.sorted_by(it => it.span.from)
  for done, speech in in_order {
    invariant every i in 0..done {
      any turn in turns { includes(turn, in_order[i]) }
    }

    invariant every turn in turns { is_from(turn, call.speech) }
    invariant every turn in turns {
      every i in done..in_order.size { turn.span.to - turn.spoken <= in_order[i].span.from }
    }

    previous = turns.find_last_where(turn => turn.person == speech.person)
    if previous is some(at) and speech.span.from <= turns[at].span.to + breath {
      turns[at].continue_with(speech.span)
    } else {
      turns.push(Turn { person: speech.person, span: speech.span, spoken: speech.span.length() })
    }
  }

  turns
}

spec fn includes(turn: Turn, speech: Speech) -> Bool {
  turn.person == speech.person
    and turn.span.covers(speech.span)
    and turn.spoken >= speech.span.length()
}

// A turn is only its person's speech and the breaths between, so an isolated "yeah" stays short.
spec fn is_from(turn: Turn, all: [Speech]) -> Bool {
  ends_with_speech = any speech in all {
    speech.person == turn.person and speech.span.to == turn.span.to
  }

  ends_with_speech
    and 0 < turn.spoken <= turn.span.length()
    and every at in turn.span.from..turn.span.to {
      any speech in all {
        speech.person == turn.person and speech.span.from <= at < speech.span.to + breath
      }
    }
}

fn Turn.continue_with(edit self, more: Span) {
  claim every all: List<Speech> {
    if is_from(old self, all)
        and all.has(Speech { person: @person, span: more })
        and more.from <= old @span.to + breath {
      is_from(self, all)
    }
  }

  if more.to <= @span.to { return }
  @spoken += more.to - max(more.from, @span.to)
  @span = Span { from: @span.from, to: more.to }
}
