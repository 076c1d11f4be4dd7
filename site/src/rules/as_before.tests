// A demo with no guests exports exactly as it did before there were any.
import codec
import random
import sha256
import ./calls { Doing, Event, Who }
import ./demos
import ./library { Demo }
import ./output { Format }
import ./pace { Pace }
import ./trims { seconds, trims_of }

fn byte(edit rng: random.Rng, below: Int = 256) -> u8 { u8(rng.below(below)) }

// A demo with its own log and pace, and perhaps some pins and a trim.
fn drawn(seed: Int) -> Demo {
  var rng = random.new(seed), events = List<Event>()
  for _ in 0..rng.below(30) {
    (who, doing) = (Who.all[rng.below(4)], Doing.all[rng.below(5)])
    length = byte(edit rng, below: if doing is :joins { 256 } else { 50 })
    events.push(Event { who, doing, at: byte(edit rng), length })
  }

  pace = Pace { minimum: 1000 * (1 + rng.below(12)), interjection: 500 * rng.below(8) }
  var demo = Demo { id: seed, title: "", log: calls.log_of(events), pace }
  for _ in 0..rng.below(4) {
    demos.apply(edit demo, :move_cut(byte(edit rng), byte(edit rng)))
  }

  from = rng.below(120)
  if rng.chance(0.5) {
    demo.trims = trims_of([seconds(from, from + 1 + rng.below(20))])
  }

  demo
}

fn checksum(count: Size) -> Text {
  all = List.filled_by(count, drawn)
  codec.hex(sha256.sha256(Format.all.map(format => output.write(all, format)).join("").bytes))
}

// The checksum was taken before guests were added. Only a ticket that changes the layouts or the
// export of a demo with no guests should change it.
test "demos with no guests export as they always have" {
  expect checksum(200) == "a9022cea0e4cc6949d01160755fd58f9726d887c77decd468860fd88093ed5e9"
}
