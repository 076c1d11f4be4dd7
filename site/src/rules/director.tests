import ./calls { trio }
import ./span { second }

fn shot(events: [Text], seconds: Int) -> Text {
  layout = Director(trio(events), Pace {}).shot_at(seconds * second).layout
  "{layout.name()}: {layout.cast()}"
}

test "each kind of scene has its layout" {
  expect shot([], 10) == "Grid: Ana, Ben, Cy"
  expect shot(["0:10-0:30 Ben speaks"], 10) == "Single face: Ben"
  expect shot(["0:10-0:29 Ben speaks"], 10) == "Spotlight: Ben, Ana, Cy"
  expect shot(["0:10-0:14 Cy speaks", "0:14-0:18 Ben speaks"], 10) == "Side by side: Ben, Cy"
  expect shot(["0:10 Cy shares"], 10) == "Slides only: Cy’s screen"
  expect shot(["0:10 Cy shares", "0:10 Cy speaks"], 10) == "Slides + face: Cy’s screen, Cy"
  expect shot(["0:10 Cy shares", "0:10 Ben speaks"], 10)
    == "Slides + grid: Cy’s screen, Ben, Ana, Cy"
}

test "the newest share is shown, and then the older one again" {
  shares: List<Text> = ["0:10 Cy shares", "0:30-0:50 Ana shares"]
  expect shot(shares, 30) == "Slides only: Ana’s screen"
  expect shot(shares, 50) == "Slides only: Cy’s screen"
}

test "a listener who's about to leave isn't brought on" {
  expect shot(["0:10-0:20 Ben speaks", "0:13 Cy leaves"], 10) == "Spotlight: Ben, Ana"
}

test "in a call that's too large for the frame, the speaker still has a seat" {
  crowd = List.filled_by(30, number => "0:00 Guest{number} joins")
  expect shot(crowd + ["0:10-0:20 Guest29 speaks"], 10).starts_with("Spotlight: Guest29, Ana")
}
