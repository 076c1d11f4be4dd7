import ./call { Feed, Speech, face, screen }
import ./calls { Event, Who, seconds, trio }
import ./demos { chatty, demo_of, guests_among, guests_of, outline, trims_of }
import ./layout { Layout }
import ./library { Demo }
import ./logs { ana_then_ben, question_from_judy, three_join }
import ./output
import ./pace { Pace }
import ./pins { Pin, Pins }
import ./scenes
import ./span { Span }
import ./timecode
import ./track
import ./turns

test "a mark goes by the name, whatever its capitals, and does nothing for one that's missing" {
  expect guests_of(["CY", "Di", "ana"]).mark(trio([])).guests == ["Ana", "Cy"]
  expect guests_of(["ÉLISE"]).mark(trio(["0:10 élise joins"])).guests == ["élise"]
}

test "unmarking someone takes their mark under any spelling, and leaves the others" {
  var all = guests_of(["Judy", "Di", "JUDY"])
  all.set("judy", false)
  expect all == guests_of(["Di"])
}

fn exported(demo: Demo) -> Text { output.write([demo], :json) }

test "a guest is shown only while she has the floor" {
  expect outline(demo_of(question_from_judy)) == [
    "0:00–0:20 Grid: Judy, Ana, Ben",
    "0:20–0:50 Single face: Ana",
    "0:50–1:00 Spotlight: Judy, Ana, Ben",
    "1:00–1:10 Spotlight: Ben, Ana, Judy",
    "1:10–1:30 Grid: Judy, Ana, Ben",
  ]

  expect outline(demo_of(question_from_judy, ["Judy"])) == [
    "0:00–0:20 Side by side: Ana, Ben",
    "0:20–0:50 Single face: Ana",
    "0:50–1:00 Spotlight: Judy, Ana, Ben",
    "1:00–1:10 Spotlight: Ben, Ana",
    "1:10–1:30 Side by side: Ana, Ben",
  ]
}

test "a guest who comes, interjects and goes makes no difference" {
  all = ana_then_ben.replace("0:20-", "0:08-1:25 Jo joins / 0:12-0:13 Jo speaks / 0:20-")
  expect outline(demo_of(all))[1] == "0:08–0:20 Grid: Ana, Ben, Jo"
  expect exported(demo_of(all, ["Jo"])) == exported(demo_of(ana_then_ben))
  expect outline(demo_of(all, ["Jo"])) == [
    "0:00–0:20 Side by side: Ana, Ben",
    "0:20–0:50 Single face: Ana",
    "0:50–1:20 Single face: Ben",
    "1:20–1:30 Side by side: Ana, Ben",
  ]
}

test "a guest's screen is shown, but doesn't bring her face on" {
  lines = "0:00 Judy joins / 0:00 Ana joins / 0:00 Ben joins / 0:00-0:20 Judy shares / 0:10-0:20 Ben speaks / 0:20-0:50 Judy speaks / 1:00 recording ends"
  expect outline(demo_of(lines, ["Judy"])) == [
    "0:00–0:10 Slides only: Judy’s screen",
    "0:10–0:20 Slides + grid: Judy’s screen, Ben, Ana",
    "0:20–0:50 Single face: Judy",
    "0:50–1:00 Side by side: Ana, Ben",
  ]
}

test "a guest whose speech is trimmed to an interjection isn't exported" {
  written =
    exported(Demo { ..demo_of(question_from_judy, ["Judy"]), trims: trims_of([seconds(51, 60)]) })
  expect not written.contains("Judy") and written.contains(`"length_ms": 81000`)
  expect exported(demo_of(question_from_judy, ["Judy"])).contains("Judy")
}

test "a guest doesn't get a seat because all of the team are about to leave" {
  lines = "0:00 Judy joins / 0:00-0:03 Ana joins / 0:00-0:04 Ben joins / 0:10 Ana joins / 0:30 recording ends"
  expect outline(demo_of(lines, ["Judy"]))[0] == "0:00–0:03 Side by side: Ana, Ben"
}

test "guests are shown while none of the team is there, and for the minimum time" {
  lines = "0:00 Judy joins / 0:00 Bot joins / 0:02-0:30 Ana joins / 1:00 recording ends"
  expect outline(demo_of(lines, ["Judy", "Bot"])) == [
    "0:00–0:06 Side by side: Judy, Bot",
    "0:06–0:30 Single face: Ana",
    "0:30–1:00 Side by side: Judy, Bot",
  ]
}

test "a guest's arrival isn't an occasion to change the team's layout" {
  team = "0:00 Ana joins / 0:00 Ben joins / 0:00-0:30 Cy joins / 1:00 recording ends"
  expect exported(demo_of("{team} / {each("0:27 Jo joins", "0:00-0:27 Jo joins")}", ["Jo"]))
    == exported(demo_of(team))
}

test "a bot that stays on doesn't change how the team's demo ends" {
  lines = "0:00-0:45 Ana joins / 0:00-0:45 Ben joins / 0:00 Bot joins / 0:00-0:30 Ana speaks / 0:30-0:40 Ben speaks / 2:00 recording ends"
  expect outline(demo_of(lines, ["Bot"]))
    == ["0:00–0:30 Single face: Ana", "0:30–0:45 Spotlight: Ben, Ana", "0:45–2:00 Single face: Bot"]
}

test "a guest who has the last word, and stays on, isn't beside the team before it" {
  lines = "0:00-0:45 Ana joins / 0:00 Judy joins / 0:00-0:42 Ana speaks / 0:42-0:45 Judy speaks / 2:00 recording ends"
  expect outline(demo_of(lines, ["Judy"]))[0] == "0:00–0:42 Single face: Ana"
}

test "guests make way as soon as the team arrives, however short the scene" {
  lines = "0:00 Judy joins / 0:18 Ana joins / 0:20-0:50 Ana speaks / 0:50 recording ends"
  expect outline(demo_of(lines, ["Judy"]))
    == ["0:00–0:18 Single face: Judy", "0:18–0:50 Single face: Ana"]
}

test "a guest who arrives just before the team doesn't keep them waiting" {
  lines = "0:00 Judy joins / 0:18 Jo joins / 0:20 Ana joins / 0:50 recording ends"
  expect outline(demo_of(lines, ["Judy", "Jo"]))
    == ["0:00–0:20 Single face: Judy", "0:20–0:50 Single face: Ana"]
}

test "a guest who joins and speaks in someone's scene is brought on as anybody would be" {
  lines = "0:00 Ana joins / 0:00-0:20 Ana speaks / 0:20-0:22 Ben joins / 0:20-0:22 Ben speaks / 0:23 Judy joins / 0:23-0:26 Judy speaks / 0:26-1:00 Ana speaks"
  expect outline(demo_of(lines, ["Judy"])).filter(it => it.contains("Judy"))
    == outline(demo_of(lines)).filter(it => it.contains("Judy"))
}

// Ana and Ben take turns of 5 s.
fn short_turns(from: Int, count: Size) -> Text {
  lines = List.filled_by(count, index => {
    span = seconds(from + 5 * index, from + 5 * index + 5)
    "{timecode.show_span(span)} {["Ana", "Ben"][index % 2]} speaks"
  })

  lines.join(" / ")
}

test "a guest who has spoken doesn't stay while the team takes short turns" {
  lines = "{three_join} / 0:00-0:03 Judy speaks / {short_turns(3, 12)} / 1:03 recording ends"
  expect outline(demo_of(lines, ["Judy"]))
    == ["0:00–0:06 Grid: Judy, Ana, Ben", "0:06–1:03 Side by side: Ben, Ana"]
  expect outline(demo_of(lines)) == ["0:00–1:03 Grid: Judy, Ana, Ben"]
}

test "a guest who speaks amid the team's short turns isn't there before her own" {
  lines = "{three_join} / {short_turns(0, 12)} / 1:00-1:03 Judy speaks / {short_turns(63, 12)}"
  expect outline(demo_of(lines, ["Judy"])).map(it => Text(it.cut_text(": ").0))
    == ["0:00–1:00 Side by side", "1:00–1:06 Grid", "1:06–2:03 Side by side"]
}

test "a guest who speaks again within 8 s keeps her seat through the team's short turns" {
  lines = "{three_join} / 0:00-0:03 Judy speaks / {short_turns(3, 2)} / 0:13-0:16 Judy speaks / {short_turns(16, 6)}"
  expect outline(demo_of(lines, ["Judy"]))
    == ["0:00–0:16 Grid: Judy, Ana, Ben", "0:16–0:46 Side by side: Ben, Ana"]
}

test "a guest who's left alone after her talk gets a new layout, in which nobody has the floor" {
  lines = "0:00 Judy joins / 0:00-0:25 Ana joins / 0:00-0:30 Judy speaks / 2:00 recording ends"
  expect outline(demo_of(lines, ["Judy"]))
    == ["0:00–0:50 Single face: Judy", "0:50–2:00 Single face: Judy"]
}

// A stay and a remark that's too short to count, in half seconds.
data Visit { at: u8, length: u8, remark_after: u8 }

test "until the team leaves, silent guests make no difference to the track" (
  events: List<Event>,
  visits: List<Visit>,
  marked: List<Who>,
  pace: Pace,
  ending: u8,
) {
  end = timecode.show(Int(ending) * 500 + 5000)
  var lines = "0:00-{end} Ida joins\n{calls.log_of(events)}"
  for who in Who.all { lines.add("{end} {who.name} leaves\n") }

  plain = guests_among(marked).mark(calls.read_by_default(lines).call)
  var visited = copy plain
  for index, visit in visits {
    (name, from) = ("Guest{index}", Int(visit.at) * 500)
    span = Span { from, to: from + (Int(visit.length) + 1) * 500 }
    visited.people.push(name)
    visited.guests.push(name)
    visited.feeds.push(Feed { source: face(name), span })
    at = from + Int(visit.remark_after) * 500
    remark = Span.between(at, max(0, min(span.to, at + pace.interjection - 1))) else continue
    visited.speech.push(Speech { person: name, span: remark })
  }

  until = Int(ending) * 500 + 5000
  expect track.build(visited, pace, Pins()).filter(clip => clip.span.to <= until)
    == track.build(plain, pace, Pins()).filter(clip => clip.span.to <= until)
}

test "if everyone is a guest, the track is as if nobody were" (events: List<Event>, pace: Pace) {
  call = calls.generated(events)
  expect track.build(guests_of(call.people).mark(call), pace, Pins())
    == track.build(call, pace, Pins())
}

test "one of the team stands in for slides, though a guest joined first" {
  lines =
    "0:00 Judy joins / 0:00 Ana joins / 0:00 Ben joins / 0:03-0:30 Ana shares / 0:30 recording ends"
  var demo = demo_of(lines)
  demo.overrides.pin(Pin { span: seconds(3, 30), layout: Layout(:even, [screen("Ana")]) })
  expect outline(demo)[0] == "0:00–0:03 Single face: Judy"
  demo.guests.set("Judy", true)
  expect outline(demo) == ["0:00–0:03 Single face: Ana", "0:03–0:30 Slides only: Ana’s screen"]
}

fn marked_demo(events: [Event], marked: [Who], pace: Pace) -> Demo {
  Demo { ..demo_of(calls.log_of(events), marked.map(who => Text(who.name))), pace }
}

test "in an edited demo, a guest who only interjects is in no automatic layout with the team" (
  events: List<Event>,
  marked: List<Who>,
  changes: List<demos.Edit>,
  trimmed_from: u8,
  pace: Pace,
) {
  var demo = marked_demo(events, marked, pace)
  for change in changes { demos.apply(edit demo, change) }

  demo.trims = trims_of([seconds(trimmed_from, Int(trimmed_from) + 9)])
  video = demos.video_of(demo)
  speakers = turns.that_count(video.call, pace).map(turn => turn.person)
  for clip in video.clips.filter(it => it.origin is :automatic(_)) {
    sources = clip.layout.sources()
    if sources.all(it => demo.guests.has(it.person)) { continue }
    expect sources.all(it => {
      it.kind is :screen or not demo.guests.has(it.person) or speakers.has(it.person)
    })
  }
}

test "once a layout has had its minimum time, a listening guest makes way for the team" (
  events: List<Event>,
  marked: List<Who>,
  pace: Pace,
) {
  call = guests_among(marked).mark(calls.generated(events))
  all = scenes.of(call, pace)
  for clip in track.build(call, pace, Pins()) {
    for at in clip.span.from + pace.minimum..clip.span.to by 500 {
      if call.feeds.all(it => call.is_guest(it.source.person) or not it.span.has(at)) { continue }
      near = all.filter(scene => at < scene.span.to and scene.span.from < at + pace.minimum)
      for guest in call.guests.filter(name => clip.layout.shows(face(name))) {
        // The slides don't wait for a guest to leave a scene that she spoke in.
        is_holding_on = near[0].guests.has(guest)
          and near.any(it => it.screen is not none and it.screen != near[0].screen)
        expect near.any(scene => scene.speakers.has(guest)) or is_holding_on
      }
    }
  }
}

test "while the team is there, an automatic layout has a guest only near one of their turns" (
  seed: u32,
) {
  demo = chatty(seed)
  video = demos.video_of(demo)
  (call, pace) = (video.call, demo.pace)
  reach = 8000 + 2 * pace.minimum
  for clip in video.clips.filter(it => it.origin is :automatic(_)) {
    if call.team().feeds_at(clip.span.from).is_empty() { continue }
    for guest in call.guests.filter(name => clip.layout.shows(face(name))) {
      own = turns.that_count(call, pace).filter(turn => turn.person == guest)
      for at in clip.span.from..clip.span.to by 100 {
        expect own.any(turn => turn.span.from - reach <= at < turn.span.to + reach)
      }
    }
  }
}

test "when people take turns, a guest who has the floor is on screen" (
  talk: List<(Who, u8, u8)>,
  marked: List<Who>,
  pace: Pace,
) {
  var events: List<Text> = ["0:00 Di joins"], at = 0
  for (speaker, length, silence) in talk {
    to = at + (Int(length) + 1) * 100
    events.push("{timecode.show(at)}-{timecode.show(to)} {speaker.name} speaks")
    at = to + Int(silence) * 100
  }

  call = guests_among(marked).mark(trio(events))
  clips = track.build(call, pace, Pins())
  for speech in call.speech.filter(it => it.span.length() >= pace.interjection) {
    for clip in clips.filter(it => it.span.overlaps(speech.span)) {
      expect clip.layout.shows(face(speech.person))
    }
  }
}
