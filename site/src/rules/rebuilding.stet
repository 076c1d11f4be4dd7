// How a pinned range looks, however the track around it is rebuilt. This file is only proof.
import ./call { Call }
import ./motion
import ./pace { Pace }
import ./pins { Pin, Pins }
import ./span { Time }
import ./track

// Each frame of a pin has its tiles at rest in their seats, apart from those who aren't there.
pub proof fn a_pin_looks_as_it_was_pinned(
  call: Call,
  pace: Pace,
  pins: Pins,
  length: Time,
  pin: Pin,
  at: Time,
) {
  require pins.list.has(pin) and pin.span.has(at) and not may_glide_from_a_pin(pins, pin, pace, at)
  claim if track.build(call, pace, pins, length: length) returns clips {
    if motion.segments(call, clips, pace.glide) returns all {
      any segment in all {
        segment.span.has(at) and segment.is_settled and motion.draws(segment, pin.layout, call)
      }
    }
  }

  if track.build(call, pace, pins, length: length) returns clips {
    clips_never_overlap(clips)
    prove every index, clip in clips {
      if clip.span.has(at) {
        clip.layout == pin.layout and not motion.is_gliding(call, clips, index, pace.glide, at)
      }
    }
  }
}

proof fn clips_never_overlap(clips: [track.Clip]) {
  require track.is_unbroken(clips)
  claim every j in 0..clips.size {
    every i in 0..j { clips[i].span.to <= clips[j].span.from }
  }

  if clips.size > 0 { clips_never_overlap(clips[..clips.size - 1]) }
}

// Where two different pins touch, the glide has nowhere to go but the start of the second.
spec fn may_glide_from_a_pin(pins: Pins, pin: Pin, pace: Pace, at: Time) -> Bool {
  at < pin.span.from + min(pace.glide, pin.span.length() / 3) and any other in pins.list {
    other.span.to == pin.span.from and other.layout != pin.layout
  }
}
