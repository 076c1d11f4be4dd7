// Calls for other tests to use.
import ./call { Call }
import ./log
import ./pace { Pace }
import ./span { Span, second }
import ./timecode

pub fn seconds(from: Int, to: Int) -> Span { Span { from: from * second, to: to * second } }

pub fn read_by_default(text: Str) -> log.Reading { log.read(text, Pace {}.interjection) }

// Ana, Ben and Cy are there for all of a two-minute call, in which `events` happen.
pub fn trio(events: [Text]) -> Call {
  reading = read_by_default(
    "0:00 Ana joins\n0:00 Ben joins\n0:00 Cy joins\n{events.join("\n")}\n2:00 recording ends"
  )

  expect reading.problems == []
  reading.call
}

pub type Who = ana | ben | cy | di
pub type Doing = joins | speaks | talks | shares | leaves

// Times are in half seconds and close together, so that events often tie and overlap.
pub data Event { who: Who, doing: Doing, at: u8, length: u8 }

pub fn generated(events: [Event]) -> Call { read_by_default(log_of(events)).call }

pub fn log_of(events: [Event]) -> Text {
  var text = "0:01 ana joins\n0:03 ben joins\n"
  for event in events {
    from = timecode.show(Int(event.at) * 500)
    to = timecode.show((Int(event.at) + event.length + 1) * 500)
    times = if event.doing is :leaves { from } else { "{from}-{to}" }
    text.add("{times} {event.who.name} {event.doing.name}\n")
  }

  text
}
