// Speech that begins just before a share's start or end, or the demo's end.
import ./call { face, screen }
import ./demos { clips_of, demo_of, outline }
import ./layout { Layout }
import ./library { Demo }
import ./logs { three_join }
import ./output
import ./pace { Pace }
import ./timecode { show }
import ./track { Clip }

test "a question that begins as the slides end doesn't put the judge beside them throughout" {
  lines = "{three_join} / 0:00-5:00 Ana shares / 0:00-4:57 Ana speaks / 4:57-5:30 Judy speaks / 5:30 recording ends"
  expect outline(demo_of(lines, if each(true, false) { ["Judy"] } else { [] })) == [
    "0:00–4:54 Slides + face: Ana’s screen, Ana",
    "4:54–5:00 Slides + grid: Ana’s screen, Judy, Ana, Ben",
    "5:00–5:30 Single face: Judy",
  ]
}

test "last words come on for the demo's own minimum time" {
  lines = "{three_join} / 0:00-5:00 Ana shares / 0:00-4:57 Ana speaks / 4:57-5:30 Judy speaks / 5:30 recording ends"
  expect outline(Demo { ..demo_of(lines, ["Judy"]), pace: Pace { minimum: 15_000 } }) == [
    "0:00–4:45 Slides + face: Ana’s screen, Ana",
    "4:45–5:00 Slides + grid: Ana’s screen, Judy, Ana, Ben",
    "5:00–5:30 Single face: Judy",
  ]
}

test "someone who joins to speak just before the slides isn't shown, since they'd have to wait" {
  demo = demo_of(
    "0:00 Ana joins / 0:00-0:57 Ana speaks / 0:57 Ben joins / 0:57-1:00 Ben speaks / 1:00-1:30 Ana shares / 1:30 recording ends"
  )

  expect outline(demo) == ["0:00–1:00 Single face: Ana", "1:00–1:30 Slides only: Ana’s screen"]
  expect not output.write([demo], :json).contains("Ben")
}

test "a “go ahead” neither takes the frame for the wait before it, nor delays the slides" {
  lines = "{three_join} / 1:57-2:00 Judy speaks / 2:00-3:00 Ana shares / 2:00-3:00 Ana speaks / 3:00 recording ends"
  rest: List<Text> = [
    "1:54–2:00 Spotlight: Judy, Ana, Ben",
    "2:00–3:00 Slides + face: Ana’s screen, Ana",
  ]
  expect outline(demo_of(lines, ["Judy"])) == ["0:00–1:54 Side by side: Ana, Ben"] + rest
  expect outline(demo_of(lines)) == ["0:00–1:54 Grid: Judy, Ana, Ben"] + rest
}

test "a closing “thanks” doesn't put its speaker beside the whole talk" {
  lines = "{three_join} / 0:00-2:00 Ana speaks / 2:00-2:03 Judy speaks / 2:04 recording ends"
  expect outline(demo_of(lines, if each(true, false) { ["Judy"] } else { [] }))
    == ["0:00–1:58 Single face: Ana", "1:58–2:04 Side by side: Judy, Ana"]
}

test "a talk that had the whole frame keeps it, though last words take some of its 20 s" {
  lines = "{three_join} / 0:00-0:21 Ana speaks / 0:21-0:23 Ben speaks / 0:23 recording ends"
  expect outline(demo_of(lines))
    == ["0:00–0:17 Single face: Ana", "0:17–0:23 Side by side: Ana, Ben"]
}

test "a layout with no time to spare gives way at a share's end, but not before a share's start" {
  lines = "{three_join} / 0:00-0:08 Ana speaks / 0:08-0:10 Ben speaks"
  expect outline(demo_of("{lines} / 0:00-0:10 Ana shares"))[..2] == [
    "0:00–0:06 Slides + face: Ana’s screen, Ana",
    "0:06–0:10 Slides + grid: Ana’s screen, Ben, Ana, Judy",
  ]

  expect outline(demo_of("{lines} / 0:10-0:30 Ana shares"))
    == ["0:00–0:10 Side by side: Ana, Ben", "0:10–0:30 Slides only: Ana’s screen"]
}

test "a long layout is safe from last words though its own last speaker began only just before" {
  lines = "{three_join} / 0:00 Ana shares / 0:00-1:00 Ana speaks / 0:00-1:08 Ben speaks / 1:08-1:11 Judy speaks / 1:11-1:30 Ben shares"
  expect outline(demo_of(lines, ["Judy"]))[0] == "0:00–1:05 Slides + grid: Ana’s screen, Ana, Ben"
}

test "last words don't delay the slides by taking a guest off" {
  lines = "{three_join} / 0:00-0:03 Judy speaks / 0:03-0:07 Ben speaks / 0:07-0:10 Ana speaks / 0:10-0:30 Ana shares"
  expect outline(demo_of(lines, ["Judy"]))
    == ["0:00–0:10 Grid: Judy, Ana, Ben", "0:10–0:30 Slides only: Ana’s screen"]
}

type Before = silence | monologue | exchange
type Ending = share_starts | share_ends | newer_share_starts | demo_ends

type Stay = throughout | joins_to_speak | leaves_after_speaking

// Judy begins `lead` before the ending, and speaks for `length`. Those and `extra`, which lengthens
// what comes before, are in tenths of a second.
data LastWords {
  before: Before,
  extra: u8,
  ending: Ending,
  lead: u16,
  length: u8,
  stay: Stay,
  is_guest: Bool,
}

// The lines in which Ana and Ben talk, right up to that time. Any speech that ended a pause would
// give that pause to whoever spoke before it.
fn talk(before: Before, until: Int, pace: Pace) -> List<Text> {
  match before {
    :silence => []
    :monologue => ["0:00-{show(until)} Ana speaks"]
    :exchange => {
      turn = pace.minimum - 100
      List.filled_by(until.ceil_div(turn), back => {
        to = until - back * turn
        "{show(max(0, to - turn))}-{show(to)} {["Ana", "Ben"][back % 2]} speaks"
      })
    }
  }
}

fn changes(clips: [Clip], before: Int) -> List<(Int, Layout)> {
  clips.filter(it => it.span.from < before).map(it => (it.span.from, it.layout))
}

fn slides_begin(clips: [Clip]) -> Int? {
  clips.first_where(it => it.layout.shows(screen("Ben")))?.span.from
}

test "last words are seen, change nothing over the minimum time early, and delay no slides" (
  words: LastWords,
  drawn: Pace,
) {
  pace = Pace { ..drawn, interjection: min(drawn.interjection, drawn.minimum - 100) }

  // An exchange has turns by both of them before its last, which a silence would lengthen.
  from =
    (if words.before is :exchange { 4 } else { 2 }) * pace.minimum + 8000 + Int(words.extra) * 100
  to = from + (Int(words.length) + 1) * 100
  edge = from + 1 + Int(words.lead) * 100 % (pace.minimum - 1)
  stay = match words.stay {
    :throughout => "0:00 Judy joins"
    :joins_to_speak => "{show(from)} Judy joins"
    :leaves_after_speaking => "0:00-{show(to)} Judy joins"
  }

  ending = match words.ending {
    :share_starts => "{show(edge)} Ben shares / 5:00 recording ends"
    :share_ends => "0:00-{show(edge)} Ana shares / 5:00 recording ends"
    :newer_share_starts => "0:00 Ana shares / {show(edge)} Ben shares / 5:00 recording ends"
    :demo_ends => "{show(edge)} recording ends"
  }

  lines = ["0:00 Ana joins / 0:00 Ben joins / {stay} / {ending}"] + talk(words.before, from, pace)
  plain = Demo { ..demo_of(lines.join(" / "), if words.is_guest { ["Judy"] } else { [] }), pace }
  without = clips_of(plain)
  clips = clips_of(Demo { ..plain, log: "{plain.log}\n{show(from)}-{show(to)} Judy speaks" })

  // The layout before is long if it has the minimum time to spare.
  early = from - pace.minimum
  if without.any(it => it.span.from <= edge - 2 * pace.minimum and early <= it.span.to) {
    expect changes(clips, before: early) == changes(without, before: early)
  }

  // Anyone's leaving forces a change if they were on screen anyway, and the slides wait for that.
  is_forced = words.stay is :leaves_after_speaking and to < edge and clips.any(it => {
    it.span.to == to and it.layout.shows(face("Judy")) and (it.span.from < early or without.has(it))
  })

  if words.ending is :share_starts | :newer_share_starts {
    expect slides_begin(clips) == if is_forced { to + pace.minimum } else { edge }
  }

  // To show someone who joins or leaves just before the slides would delay them.
  if slides_begin(clips) is not none and words.stay is not :throughout { return }
  if (if words.ending is :demo_ends { min(to, edge) } else { to }) - from < pace.interjection {
    return
  }

  for clip in clips.filter(it => from < it.span.to and it.span.from < min(to, edge)) {
    // As anywhere, someone who joins just after a change has to wait for the minimum time.
    is_waiting = words.stay is :joins_to_speak and from - pace.minimum < clip.span.from < from
    expect clip.layout.shows(face("Judy")) or is_waiting
  }
}
