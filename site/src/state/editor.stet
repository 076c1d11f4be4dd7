// The demo that's open, and all that follows from it.
import ../rules/log
import ../rules/motion
import ../rules/pace { Pace }
import ../rules/pins { Pins }
import ../rules/track

const example: Str = embed "../samples/tidewatch.txt"

pub live pace = Pace {}
pub live call = log.read(example).call
pub live clips = track.build(@call, @pace, Pins())
pub live length = track.end_of(@clips)
pub live segments = motion.segments(@call, @clips, @pace.glide)
