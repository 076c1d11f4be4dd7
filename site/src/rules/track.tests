import ./call { Speech, face }
import ./calls { Event, generated, read_by_default, trio }
import ./demos { pin, pins_of }
import ./span { second }
import ./timecode

fn outline(call: Call, pinned: [Pin] = []) -> List<Text> {
  build(call, Pace {}, pins_of(pinned)).map(clip => {
    mark = if clip.origin is :automatic(_) {
      ""
    } else if clip.origin is :pinned {
      "!"
    } else {
      "~"
    }

    "{timecode.show(clip.span.from)}{mark} {clip.layout.cast()}"
  })
}

const two_talks: List<Text> = ["0:00-1:00 Ana speaks", "1:00-2:00 Ben speaks"]

expect outline(Call {}) == []

test "the layout follows the speaker, but not an interjection" {
  expect outline(trio(two_talks + ["0:30-0:31 Cy speaks"])) == ["0:00 Ana", "1:00 Ben"]
}

test "a share that ends cuts its layout short" {
  expect outline(trio(["0:00-2:00 Ana speaks", "0:30-0:33 Ana shares"]))
    == ["0:00 Ana", "0:30 Ana’s screen, Ana", "0:33 Ana"]
}

test "a share that starts has to wait for the minimum" {
  expect outline(trio(["0:00-2:00 Ana speaks", "0:02 Ana shares"]))[1] == "0:06 Ana’s screen, Ana"
}

test "someone who leaves ends only a layout that they're in" {
  expect outline(trio(two_talks + ["0:02 Cy leaves"])) == ["0:00 Ana", "1:00 Ben"]
  expect outline(trio(["0:00-0:03 Cy speaks", "0:03 Cy leaves"]))[1].starts_with("0:03 ")
}

test "the frame is empty until someone joins, and a second arrival waits for the minimum" {
  call = read_by_default("0:02 Ana joins\n0:03 Ben joins\n0:30 recording ends").call
  expect outline(call) == ["0:00~ ", "0:02 Ana", "0:08 Ana, Ben"]
}

test "no change is made just before a pin" {
  expect outline(trio(two_talks), [pin(63, 80, ["Cy"])]) == ["0:00 Ana", "1:03! Cy", "1:20 Ben"]
}

test "a gap that's too short for a layout of its own borrows a pin's" {
  pinned = [pin(2, 20, ["Cy"]), pin(25, 120, ["Ben"])]
  expect outline(trio(two_talks), pinned) == ["0:00~ Cy", "0:02! Cy", "0:20~ Cy", "0:25! Ben"]
}

test "a pin outlasts the log that it was made for" {
  expect outline(Call {}, [pin(10, 20, ["Cy"])]) == ["0:00~ ", "0:10! Cy"]
}

test "each automatic change is to a different layout" (events: List<Event>, pace: Pace) {
  clips = build(generated(events), pace, Pins())
  for at in 1..clips.size { expect not clips[at].layout.is_like(clips[at - 1].layout) }
}

test "a short gap isn't left blank if the pin before it has anyone to show" {
  call = trio(["0:22 Cy leaves", "0:25 Di joins"])
  expect outline(call, [pin(0, 20, ["Ana", "Cy"]), pin(25, 120, ["Di"])])[1] == "0:20~ Ana, Ben"
}

test "a short gap borrows from the next pin if more of its tiles have a picture" {
  pinned = [pin(0, 20, ["Cy"]), pin(25, 120, ["Ben"])]
  expect outline(trio(["0:20 Cy leaves"]), pinned)[1] == "0:20~ Ben"
}

test "a gap beside a pinned empty frame shows whoever is there" {
  expect outline(trio(two_talks), [pin(3, 120, [])]) == ["0:00~ Ana", "0:03! "]
}

test "a pin gets no stand-ins, though the gap beside it does" {
  expect outline(trio(two_talks), [pin(3, 120, ["Di", "Cy"])]) == ["0:00~ Ana, Cy", "0:03! Di, Cy"]
}

test "someone who drops and is back in the same instant causes no change" {
  expect outline(trio(["0:02 Cy leaves", "0:02 Cy joins"])) == ["0:00 Ana, Ben, Cy"]
}

type Speaker = ana | ben | cy

test "when people take turns, whoever has the floor is on screen" (
  talk: List<(Speaker, u8, u8)>,
  pace: Pace,
) {
  var events = List<Text>(), at = 0
  for (speaker, length, silence) in talk {
    to = at + (Int(length) + 1) * 100
    events.push("{timecode.show(at)}-{timecode.show(to)} {speaker.name} speaks")
    at = to + Int(silence) * 100
  }

  call = trio(events)
  clips = build(call, pace, Pins())
  for speech in call.speech.filter(it => it.span.length() >= pace.interjection) {
    for clip in clips.filter(it => it.span.overlaps(speech.span)) {
      expect clip.layout.shows(face(speech.person))
    }
  }
}

test "no interjection changes the track, whoever makes it and whenever" (
  events: List<Event>,
  remarks: List<(calls.Who, u8, u16)>,
  pace: Pace,
) {
  plain = generated(events)
  var chatty = copy plain
  for (who, at, under) in remarks {
    from = Int(at) * 500
    span = Span.between(from, from + max(0, pace.interjection - 1 - Int(under))) else continue
    is_within_a_breath = chatty.speech.any(it => {
      it.person == who.name and it.span.from <= span.to + second and from <= it.span.to + second
    })

    if not is_within_a_breath { chatty.speech.push(Speech { person: who.name, span }) }
  }

  expect build(chatty, pace, Pins()) == build(plain, pace, Pins())
}

test "someone who shares again takes the frame back, though no share was stopped" {
  call = trio(["0:00 Ana shares", "0:40 Ben shares", "1:10 Ana shares"])
  expect outline(call) == ["0:00 Ana’s screen", "0:40 Ben’s screen", "1:10 Ana’s screen"]
}

test "of two shares that began before the recording, the newer is shown" {
  call = trio(["0:10 Ana shares", "0:20 Ben shares", "0:30 recording starts"])
  expect outline(call) == ["0:00 Ben’s screen"]
}

// Each event has ten seconds to itself, so the minimum time never holds a change back.
type Sharing = starts | stops | for_fifteen_seconds

test "the screen that's shown is from the latest line whose share is still going on" (
  steps: List<(Speaker, Sharing)>,
  recorded_from: u8,
) {
  start = Int(recorded_from) % 4 * 10 * second
  var lines: List<Text> = ["{timecode.show(start)} recording starts", "1:00:00 recording ends"]
  for who in Speaker.all { lines.push("0:00 {who.name} joins") }

  for index, (who, step) in steps {
    at = index * 10 * second
    lines.push(match step {
      :starts => "{timecode.show(at)} {who.name} starts sharing"
      :stops => "{timecode.show(at)} {who.name} stops sharing"
      :for_fifteen_seconds =>
        "{timecode.show(at)}-{timecode.show(at + 15 * second)} {who.name} shares"
    })
  }

  clips = build(read_by_default(lines.join("\n")).call, Pace { minimum: second }, Pins())
  var going_on = List<(Speaker, Int)>()
  for index, (who, step) in steps {
    at = index * 10 * second
    match step {
      :starts => going_on.push((who, max_time))
      :stops => going_on.retain(share => share.0 != who)
      :for_fifteen_seconds => going_on.push((who, at + 15 * second))
    }

    for now in [at, at + 5 * second] {
      clip = clips.first_where(it => it.span.has(now - start)) else continue
      shown = clip.layout.sources().first_where(it => it.kind is :screen)?.person else "nobody"
      expect shown == (going_on.last_where(share => now < share.1)?.0.name else "nobody")
    }
  }
}
