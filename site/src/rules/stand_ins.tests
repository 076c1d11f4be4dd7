import ./call { face, screen }
import ./calls { trio }
import ./seats { Style }

// Who has each seat from 0:20 to 0:25.
fn seated(style: Style, lent: [Source], events: [Text] = [], guests: [Text] = []) -> Text {
  call = Call { ..trio(events), guests }
  layout = fill(Layout(style, lent), call, Span { from: 20_000, to: 25_000 })
  layout.seats.map(seat => seat?.label() else "nobody").join(", ")
}

const slides = screen("Ana")

test "nothing changes if every tile has a picture, whoever speaks" {
  expect seated(:featured, [slides, face("Ana")], ["0:20-0:25 Ana shares", "0:20 Cy speaks"])
    == "Ana’s screen, Ana"
}

test "a tile that lacks a picture for only a moment is replaced" {
  expect seated(:even, [slides], [each("0:20.001 Ana shares", "0:10-0:24.999 Ana shares")]) == "Ana"
}

test "whoever speaks longest within the gap comes first, even in interjections" {
  talk: List<Text> = ["0:00-0:21 Ben speaks", "0:22-0:22.6 Cy speaks", "0:24-0:24.6 Cy speaks"]
  expect seated(:even, [face("Di"), face("Ed"), face("Flo")], talk) == "Cy, Ben, Ana"
}

test "speech that's logged twice counts once" {
  talk: List<Text> = ["0:20-0:22 Ben speaks", "0:20-0:22 Ben speaks", "0:22-0:25 Cy speaks"]
  expect seated(:even, [slides], talk) == "Cy"
}

test "a tie goes to whoever joined first, even if they've dropped out since" {
  expect seated(:even, [slides], ["0:05 Ana leaves", "0:10 Ana joins", "0:01 Abe joins"]) == "Ana"
}

test "of those who speak equally long, the team comes before guests" {
  lent = [face("Di"), face("Ed"), face("Flo")]
  expect seated(:even, lent, guests: ["Ana"]) == "Ben, Cy, Ana"
  expect seated(:even, lent, guests: ["Ben", "Ana"]) == "Cy, Ana, Ben"
  talk: List<Text> = ["0:20-0:21 Ana speaks", "0:21-0:22 Cy speaks"]
  expect seated(:even, lent, talk, guests: ["Ana"]) == "Cy, Ana, Ben"
}

test "someone who's there for only part of the gap doesn't stand in" {
  events: List<Text> = [
    "0:20-0:24 Ana speaks",
    "0:24 Ana leaves",
    "0:21 Di joins",
    "0:21 Di speaks",
  ]
  expect seated(:even, [slides], events) == "Ben"
}

test "the first stand-in moves up to the large seat, and the rest are seated in order" {
  expect seated(:featured, [slides, face("Di"), face("Cy")], ["0:20 Cy speaks"]) == "Cy, Ana, Ben"
  expect seated(:featured, [slides, face("Cy"), face("Ana")], ["0:20 Cy speaks"]) == "Cy, Ben, Ana"
}

test "nobody changes seats unless the large one needs them" {
  expect seated(:even, [face("Di"), face("Ana")]) == "Ben, Ana"
  expect seated(:featured, [face("Cy"), face("Di"), face("Ana")]) == "Cy, Ben, Ana"
}

test "if nobody is left, a seat stays as it was, or is empty if its person moved up" {
  lent = [slides, face("Di"), face("Ana"), face("Ben"), face("Cy")]
  expect seated(:featured, lent, ["0:22 Ana shares", "0:22 Di joins"]) == "Ana, Di, nobody, Ben, Cy"
}

test "a seat that's empty in the pin isn't a tile, and gets no stand-in" {
  var lent = Layout(:featured, [slides, face("Ana")])
  lent.give_seat(0, face("Ana"))
  expect fill(lent, trio([]), Span { from: 0, to: 5000 }) == lent
}

test "beside a pinned empty frame, the first stand-in has the whole frame" {
  expect seated(:even, [], ["0:20 Ben speaks"]) == "Ben"
}
