import ./call { face }
import ./seats { Style }

fn of(style: Style, names: Str) -> Layout {
  Layout(style, names.words().list().map(it => face(it)))
}

test "a grid comes back as it was, whatever came between" {
  earlier = [of(:even, "A B C D"), of(:featured, "C D B A"), of(:even, "D")]
  expect settle(of(:even, "D C A B"), earlier) == of(:even, "A B C D")
}

test "the new speaker trades places with the old one, and nobody else moves" {
  expect settle(of(:featured, "C A B D"), [of(:featured, "A B C D")]) == of(:featured, "C B A D")
}

test "two people keep their sides" {
  earlier = [of(:even, "A B C D")]
  expect settle(of(:even, "B C"), earlier) == of(:even, "C B")
  expect settle(of(:even, "A D"), earlier) == of(:even, "A D")
}

test "a turn in the large seat or the whole frame doesn't change someone's side" {
  earlier = [of(:even, "A B C D E F"), each(of(:featured, "C D"), of(:even, "C"))]
  expect settle(of(:even, "C B"), earlier) == of(:even, "B C")
}

test "people who come to share a column keep their order from top to bottom" {
  expect settle(of(:featured, "A D B"), [of(:even, "A B C D")]) == of(:featured, "A B D")
}

test "a newcomer takes the seat that's left" {
  expect settle(of(:even, "C B A"), [of(:even, "A B")]) == of(:even, "A B C")
}

test "seating never changes who is shown, or who is featured" (
  style: Style,
  casts: List<List<u8>>,
) {
  var earlier = List<Layout>()
  for cast in casts {
    wanted = Layout(style, cast.map(number => face("{number % 20}")))
    settled = settle(wanted, earlier)
    expect settled.is_like(wanted)
    earlier.push(settled)
  }
}
