import ./calls { Who }

const tick = 250

// When a line begins and how long it lasts, in ticks.
type Start = Int where 0 <= it < 60
type Length = Int where 1 <= it <= 12

test "the turns match a replay of the speech, tick by tick" (lines: List<(Who, Start, Length)>) {
  speech = lines.map(((who, start, length)) => {
    Speech { person: who.name, span: Span { from: start * tick, to: (start + length) * tick } }
  })

  for who in Who.all {
    var expected = List<Turn>()
    for at in 0..72 * tick by tick {
      if not speech.any(it => it.person == who.name and it.span.has(at)) { continue }
      if edit expected.last() is some(last) and at - last.span.to <= 1000 {
        last.span = Span { from: last.span.from, to: at + tick }
        last.spoken += tick
      } else {
        expected.push(Turn {
          person: who.name,
          span: Span { from: at, to: at + tick },
          spoken: tick,
        })
      }
    }

    expect of(Call { speech }).filter(turn => turn.person == who.name) == expected
  }
}
