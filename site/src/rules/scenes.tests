import ./calls { Event, generated, trio }
import ./timecode

fn outline(events: [Text]) -> List<Text> {
  of(trio(events), Pace {})
    .map(scene => "{timecode.show(scene.span.from)} {scene.speakers.join("+")}")
}

test "speech just under the limit is ignored, and speech that reaches it isn't" {
  expect outline(["0:00-2:00 Ana speaks", "0:30-0:31.9 Ben speaks"]) == ["0:00 Ana"]
  expect outline(["0:00-2:00 Ana speaks", "0:30-0:32 Ben speaks"])
    == ["0:00 Ana", "0:30 Ana+Ben", "0:36 Ana"]
}

test "short phrases add up to a turn, but the breaths between them don't count" {
  ana = "0:00-2:00 Ana speaks"
  expect outline([ana, "0:30-0:30.8 Ben speaks", "0:31.8-0:32.6 Ben speaks"]).size == 1
  expect outline([ana, "0:30-0:31.5 Ben speaks", "0:32-0:33.5 Ben speaks"]).size == 3
}

test "a pause stays with the last speaker, and a long silence is its own scene" {
  expect outline(["0:00-0:20 Ana speaks", "0:27-1:00 Ben speaks"])
    == ["0:00 Ana", "0:27 Ben", "1:00 "]
}

test "talking over the last words is a plain handover" {
  expect outline(["0:00-0:21 Ana speaks", "0:20-2:00 Ben speaks"]) == ["0:00 Ana", "0:20 Ben"]
}

test "a quick exchange is one scene" {
  exchange: List<Text> = ["0:20-0:24 Ben speaks", "0:24-0:28 Cy speaks", "0:28-0:32 Ben speaks"]
  expect outline(exchange + ["0:00-0:20 Ana speaks", "0:32-2:00 Ana speaks"])
    == ["0:00 Ana", "0:20 Ben+Cy", "0:32 Ana"]
}

test "a few words just before a share are in only the last minimum time of the scene before" {
  events: List<Text> = ["0:00-0:27 Ana speaks", "0:27-2:00 Ben speaks", "0:30 Ben shares"]
  expect outline(events) == ["0:00 Ana", "0:24 Ana+Ben", "0:30 Ben"]
}

test "scenes cover the call" (events: List<Event>, pace: Pace) {
  call = generated(events)
  var reached = 0
  for scene in of(call, pace) {
    expect scene.span.from == reached
    reached = scene.span.to
  }

  expect reached == call.length()
}
