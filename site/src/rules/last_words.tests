// Speech that begins just before a share's start or end, or the demo's end.
import ./guests { demo_of, outline }

const three_join = "0:00 Judy joins / 0:00 Ana joins / 0:00 Ben joins"

test "a question that begins as the slides end doesn't put the judge beside them throughout" {
  lines = "{three_join} / 0:00-5:00 Ana shares / 0:00-4:57 Ana speaks / 4:57-5:30 Judy speaks / 5:30 recording ends"
  expect outline(demo_of(lines, if each(true, false) { ["Judy"] } else { [] })) == [
    "0:00–4:54 Slides + face: Ana’s screen, Ana",
    "4:54–5:00 Slides + grid: Ana’s screen, Ana, Judy, Ben",
    "5:00–5:30 Single face: Judy",
  ]
}

test "a “go ahead” neither takes the frame for the wait before it, nor delays the slides" {
  lines = "{three_join} / 1:57-2:00 Judy speaks / 2:00-3:00 Ana shares / 2:00-3:00 Ana speaks / 3:00 recording ends"
  rest: List<Text> = [
    "1:54–2:00 Spotlight: Judy, Ana, Ben",
    "2:00–3:00 Slides + face: Ana’s screen, Ana",
  ]
  expect outline(demo_of(lines, ["Judy"])) == ["0:00–1:54 Side by side: Ana, Ben"] + rest
  expect outline(demo_of(lines)) == ["0:00–1:54 Grid: Judy, Ana, Ben"] + rest
}

test "a closing “thanks” doesn't put its speaker beside the whole talk" {
  lines = "{three_join} / 0:00-2:00 Ana speaks / 2:00-2:03 Judy speaks / 2:04 recording ends"
  expect outline(demo_of(lines, if each(true, false) { ["Judy"] } else { [] }))
    == ["0:00–1:58 Single face: Ana", "1:58–2:04 Side by side: Judy, Ana"]
}
