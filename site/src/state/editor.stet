// All that follows from the demo that's open. The track is rebuilt whenever the log, the pace or
// the pins change, so it's never out of date.
import ../rules/log
import ../rules/motion
import ../rules/track
import ./cuts
import ./store

// Each part of the demo has its own live value, so that a change to one doesn't redo all the work.
pub live log_text = store.demo.log
pub live pace = store.demo.pace
pub live overrides = cuts.previewed

live interjection = @pace.interjection
live reading = log.read(@log_text, @interjection)
pub live call = @reading.call
pub live problems = @reading.problems
pub live loose_zero = @reading.loose_zero

live built = @overrides.build_track(@call, @pace)
pub live clips = @overrides.pieces_of(@built)
pub live length = track.end_of(@built)
pub live segments = motion.segments(@call, @built, @pace.glide)
