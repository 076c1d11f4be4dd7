// Speech that begins just before a share's start or end, or the demo's end.
import ./call { face, screen }
import ./demos { clips_of }
import ./guests { demo_of, outline }
import ./layout { Layout }
import ./library { Demo }
import ./pace { Pace }
import ./timecode { show }
import ./track { Clip }

const three_join = "0:00 Judy joins / 0:00 Ana joins / 0:00 Ben joins"

test "a question that begins as the slides end doesn't put the judge beside them throughout" {
  lines = "{three_join} / 0:00-5:00 Ana shares / 0:00-4:57 Ana speaks / 4:57-5:30 Judy speaks / 5:30 recording ends"
  expect outline(demo_of(lines, if each(true, false) { ["Judy"] } else { [] })) == [
    "0:00–4:54 Slides + face: Ana’s screen, Ana",
    "4:54–5:00 Slides + grid: Ana’s screen, Ana, Judy, Ben",
    "5:00–5:30 Single face: Judy",
  ]
}

test "a “go ahead” neither takes the frame for the wait before it, nor delays the slides" {
  lines = "{three_join} / 1:57-2:00 Judy speaks / 2:00-3:00 Ana shares / 2:00-3:00 Ana speaks / 3:00 recording ends"
  rest: List<Text> = [
    "1:54–2:00 Spotlight: Judy, Ana, Ben",
    "2:00–3:00 Slides + face: Ana’s screen, Ana",
  ]
  expect outline(demo_of(lines, ["Judy"])) == ["0:00–1:54 Side by side: Ana, Ben"] + rest
  expect outline(demo_of(lines)) == ["0:00–1:54 Grid: Judy, Ana, Ben"] + rest
}

test "a closing “thanks” doesn't put its speaker beside the whole talk" {
  lines = "{three_join} / 0:00-2:00 Ana speaks / 2:00-2:03 Judy speaks / 2:04 recording ends"
  expect outline(demo_of(lines, if each(true, false) { ["Judy"] } else { [] }))
    == ["0:00–1:58 Single face: Ana", "1:58–2:04 Side by side: Judy, Ana"]
}

type Before = silence | monologue | exchange
type Ending = share_starts | share_ends | newer_share_starts | demo_ends

type Stay = throughout | joins_to_speak | leaves_after_speaking

// Judy begins `lead` before the ending, and speaks for `length`. Those and `extra`, which lengthens
// what comes before, are in tenths of a second.
data LastWords {
  before: Before,
  extra: u8,
  ending: Ending,
  lead: u16,
  length: u8,
  stay: Stay,
  is_guest: Bool,
}

// The lines in which Ana and Ben talk, up to that time.
fn talk(before: Before, until: Int, pace: Pace) -> List<Text> {
  match before {
    :silence => []
    :monologue => ["0:00-{show(until)} Ana speaks"]
    :exchange => {
      turn = pace.minimum - 100
      List.filled_by(until.ceil_div(turn), index => {
        "{show(index * turn)}-{show(min(until, (index + 1) * turn))} {["Ana", "Ben"][index % 2]} speaks"
      })
    }
  }
}

fn changes(clips: [Clip], before: Int) -> List<(Int, Layout)> {
  clips.filter(it => it.span.from < before).map(it => (it.span.from, it.layout))
}

fn slides_begin(clips: [Clip]) -> Int? {
  clips.first_where(it => it.layout.shows(screen("Ben")))?.span.from
}

test "last words are seen, change nothing over the minimum time early, and delay no slides" (
  words: LastWords,
  drawn: Pace,
) {
  pace = Pace { ..drawn, interjection: min(drawn.interjection, drawn.minimum - 100) }
  from = 2 * pace.minimum + 8000 + Int(words.extra) * 100
  to = from + (Int(words.length) + 1) * 100
  edge = from + 1 + Int(words.lead) * 100 % (pace.minimum - 1)
  stay = match words.stay {
    :throughout => "0:00 Judy joins"
    :joins_to_speak => "{show(from)} Judy joins"
    :leaves_after_speaking => "0:00-{show(to)} Judy joins"
  }

  ending = match words.ending {
    :share_starts => "{show(edge)} Ben shares / 5:00 recording ends"
    :share_ends => "0:00-{show(edge)} Ana shares / 5:00 recording ends"
    :newer_share_starts => "0:00 Ana shares / {show(edge)} Ben shares / 5:00 recording ends"
    :demo_ends => "{show(edge)} recording ends"
  }

  lines = ["0:00 Ana joins / 0:00 Ben joins / {stay} / {ending}"] + talk(words.before, from, pace)
  plain = Demo { ..demo_of(lines.join(" / "), if words.is_guest { ["Judy"] } else { [] }), pace }
  without = clips_of(plain)
  clips = clips_of(Demo { ..plain, log: "{plain.log}\n{show(from)}-{show(to)} Judy speaks" })
  expect changes(clips, before: from - pace.minimum)
    == changes(without, before: from - pace.minimum)
  expect (slides_begin(clips) else 0) <= (slides_begin(without) else 0)
  expect (slides_begin(clips) is none) == (slides_begin(without) is none)

  // To show someone who joins or leaves just before the slides would delay them.
  if slides_begin(clips) is not none and words.stay is not :throughout { return }
  if (if words.ending is :demo_ends { min(to, edge) } else { to }) - from < pace.interjection {
    return
  }

  for clip in clips.filter(it => from < it.span.to and it.span.from < min(to, edge)) {
    expect clip.layout.shows(face("Judy"))
  }
}
