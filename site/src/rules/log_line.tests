test "a range can be written in many ways" {
  text = each(
    "1:05-1:30 Ana Li speaks",
    "[1:05 – 1:30] Ana Li: speaking",
    "00:01:05 --> 00:01:30\tAna Li\tspoke about why she left",
    `1:05,1:30,"Ana Li",Speaks`,
    "\u{feff}1:05 to 1:30 Ana Li is talking.",
  )

  expected = Entry { line: 3, at: 65_000, until: 90_000, person: "Ana Li", verb: :speaks }
  expect parse(text, 3) == expected
}

test "each verb is understood" {
  expect parse("0:01 Jo-Ann has joined the meeting", 1).verb == :joins
  expect parse("0:01 Jo-Ann has joined the meeting", 1).person == "Jo-Ann"
  expect parse("0:01 Zoë left", 1).verb == :leaves
  expect parse("0:01 Zoë started screen sharing", 1).verb == :shares
  expect parse("0:01 Zoë stopped sharing", 1).verb == :stops_sharing
  expect parse("0:01 Zoë stops talking", 1).verb == :stops_speaking
  expect parse("0:01 Recording started", 1).verb == :recording_starts
  expect parse("0:01 recording ends", 1).verb == :recording_ends
}

test "a line that can't be read says what it lacks" {
  expect parse(each("Ana joins", "1:75 Ana joins", "0:01 0:02 0:03 Ana joins"), 1) fails :no_time
  expect parse(each("0:01", "0:01 joins", "0:01 Ana waves", "0:01 Ana stops"), 1) fails :no_verb
  expect parse("0:01-0:05 Ana leaves", 1) fails :needs_one_time
}

test "a range by a 12-hour clock can be written in many ways" {
  text = each(
    "2:05-2:30 PM Ana Li speaks",
    "2:05pm-2:30 Ana Li speaks",
    "[02:05:00 Pm – 02:30:00 pM] Ana Li: speaking",
    `2:05 PM,2:30 PM,"Ana Li",Speaks`,
    "2:05\u{202f}PM to 2:30\u{202f}PM Ana Li is talking.",
    "2:05 PM-2:30 PM: Ana Li speaks",
    "2:05 p.m.-2:30 p.m.: Ana Li speaks",
  )

  Entry { at, until, person, .. } = parse(text, 1)
  expect at == timecode.parse("14:05:00") and until == timecode.parse("14:30:00")
  expect person == "Ana Li"
}

test "a time with AM or PM needs an hour from 1 to 12, and minutes" {
  time = each("0:05 AM", "13:00pm", "12:59-13:01 PM", "2 PM", "2:60 PM", "2:05.5 PM")
  expect parse("{time} Ana joins", 1) fails :no_clock_time
}

test "a separate AM or PM is the name if there's no other" {
  name = each("PM", "Am", "A.M")
  event = each("joins", "has joined", "is talking", "started screen sharing", "spoke of who left")
  entry = parse("2:05 {name} {event}", 1)
  expect entry.person == name and entry.at == 125_000 and not entry.has_am_or_pm
  expect parse("2:05{name} joins", 1) fails :no_verb
}

test "a name that looks like AM or PM is left whole" {
  name = each("PM", "Am Lee", "Pam", "Amy", "Ana PM")
  expect parse("{each("2:05 PM", "2:05pm")} {name} joins", 1).person == name
  expect parse("2:05 {each("Pam", "Amy", "Am-Li", "Ana PM")} joins", 1).at == 125_000
}

test "no line causes a panic" (text: Text) {
  _ = parse("{each("", "0:01 ", "2:01 PM")}{text}", 1) catch _ { return }
}

// Each verb, and the ways of saying it.
const wordings: List<(Verb, Text)> = [
  (:joins, "join, joins, joined, has joined, rejoins, rejoined"),
  (:leaves, "leave, leaves, left, has left, left the meeting"),
  (:speaks, "speak, speaks, spoke, is speaking, talks, talked, start talking, began speaking"),
  (:stops_speaking, "stop speaking, stops talking, stopped speaking"),
  (:shares, "share, shares, shared, presents, presented, is presenting, begins sharing"),
  (:shares, "starts sharing, started screen sharing"),
  (:stops_sharing, "stops sharing, stopped screen sharing, ends presenting, ended sharing"),
]

test "a line reads back as it was written, in each of the words for its verb" (at: Time) {
  for (verb, ways) in wordings {
    for words in ways.split_text(", ") {
      expect parse("{timecode.show(at)} Mary Ann {words}", 7)
        == Entry { line: 7, at, until: none, person: "Mary Ann", verb }
    }
  }
}

table Activity | words: Str                                   | begun: Verb | ended: Verb {
  speech       | "speak, speaking, talking"                   | :speaks     | :stops_speaking
  share        | "share, sharing, presenting, sharing screen" | :shares     | :stops_sharing
}

test "a word for starting or stopping means the same on either side of the activity" {
  for activity in Activity.all {
    for (verb, words) in [
      (activity.begun, "start, starts, started, begins, began, has started"),
      (activity.ended, "stop, stops, stopped, ends, ended, has stopped"),
    ] {
      for doing in activity.words.split_text(", ") {
        for word in words.split_text(", ") {
          for event in ["{word} {doing}", "{doing} {word}", "{doing},{word.upper_ascii()}."] {
            expect parse("0:01 Mary Ann {event}", 7)
              == Entry { line: 7, at: 1000, until: none, person: "Mary Ann", verb }
          }
        }
      }
    }
  }
}

test "a word for stopping in a remark or a name stops nothing" {
  event = each("speaking: Stop me if I overrun", `speaks,"Stop."`, "talking about what stopped")
  Entry { person, verb, .. } = parse("0:01 Front End {event}", 1)
  expect person == "Front End" and verb == :speaks
}

expect parse("0:01 Ana {each("share end", "sharing stopped by the host")}", 1).verb
  == :stops_sharing

table Punctuation | text: Str {
  space           | " "
  comma           | ", "
  full_stop       | ". "
  dots            | "..."
  colon           | ": "
  exclamation     | "! "
  question        | "?"
  bracket         | " ("
  tight_bracket   | "("
  slash           | "/"
  hyphen          | " - "
  dash            | "—"
}

type RemarkWord = wifi | the | screen | has | stop | ended | starts | sharing | left

// What the line says of Mary Ann, or "marked".
fn meaning(event: Str) -> Text {
  entry = parse("0:01 Mary Ann {event}", 1) catch _ { return "marked" }
  if entry.person == "Mary Ann" { entry.verb.name } else { "someone else" }
}

test "the word after the activity decides, whatever punctuation and remark follow it" (
  activity: Activity,
  punctuation: Punctuation,
  remark: List<RemarkWord>,
) {
  rest = punctuation.text + remark.map(word => Text(word.name)).join(" ")
  for doing in activity.words.split_text(", ") {
    for word in ["stops", "stopped", "ends", "ENDED", "has stopped"] {
      expect meaning("{doing} {word}{rest}") == activity.ended.name
    }

    for word in ["stop", "End"] {
      expect meaning("{doing} {word}{rest}")
        == if remark.is_empty() { activity.ended.name } else { "marked" }
    }

    for word in ["stopwatch", "endless", "end-to-end", "end2end", "endémique", "slides"] {
      expect meaning("{doing} {word}{rest}") == activity.begun.name
    }
  }
}

test "after a colon, only “stopped”, “ended” or a lone word for stopping ends the activity" {
  for activity in Activity.all {
    for doing in activity.words.split_text(", ") {
      for remark in ["Stop me if I overrun", "stops (wifi died)", "end of the demo", "stopped!"] {
        expect meaning("{doing}: {remark}") == activity.begun.name
      }

      for remark in ["stop", "end", "Stops.", "stopped by the host", "has ended"] {
        expect meaning("{doing}: {remark}") == activity.ended.name
      }
    }
  }
}

test "before the activity, “finished” is “stopped”, and a screen may be his, her or theirs" {
  screens = each("screen", "his screen", "her screen", "Their screen")
  for word in ["stopped", "finished", "finishes", "has finished"] {
    expect meaning("{word} {each("speaking", "talking (at last)")}") == "stops_speaking"
    for doing in ["sharing", "{screens} share", "{screens} sharing", "sharing {screens}"] {
      expect meaning("{word} {doing}") == "stops_sharing"
    }
  }

  expect meaning("started {screens} share") == "shares"
  expect meaning("sharing {screens}") == "shares"
  expect meaning("sharing {screens} stopped") == "stops_sharing"
}

expect meaning("stopped her car") == "marked"
expect parse("0:01 Jo–Ann sharing stops—sorry", 1).person == "Jo-Ann"

test "“end” and “finished” each stop something in only some places" {
  expect meaning("end sharing") == "someone else" and meaning("sharing end") == "stops_sharing"
  expect meaning("sharing{each("", ":")} {each("finished", "finishes")}") == "shares"
  expect parse("0:01 recording {each("end", "finished", "finishes")}", 1) fails :no_verb
  expect parse("0:01 recording {each("stop", "stops", "stopped", "ends", "ended")}", 1).verb
    == :recording_ends
}
