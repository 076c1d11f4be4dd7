// All that follows from the demo that's open. The track is rebuilt whenever the log, the pace, the
// pins, the trims or the guests change, so it's never out of date. These are the steps of
// rules/production.stet, in stages.
import ../rules/finished
import ../rules/log
import ../rules/motion
import ./cuts
import ./store

// Each part of the demo has its own live value, so that a change to one doesn't redo all the work.
pub live log_text = store.demo.log
pub live pace = store.demo.pace
pub live overrides = cuts.previewed
pub live trims = cuts.previewed_trims

live guests = store.demo.guests
live interjection = @pace.interjection
live reading = log.read(@log_text, @interjection)
pub live call = @guests.mark(@reading.call)
pub live problems = @reading.problems
pub live loose_zero = @reading.loose_zero

// These are in the recording's time, like the log and the playhead.
pub live length = finished.recorded_length(@call, @overrides.pins)
pub live clips = @overrides.pieces_of(@video.recorded_clips())

// These are in the finished video's time.
pub live video = finished.video_of(@call, @pace, @overrides.pins, @trims)
pub live segments = motion.segments(@video.call, @video.clips, @pace.glide)
