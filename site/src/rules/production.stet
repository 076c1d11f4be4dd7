// The whole way from a saved demo to its finished video. state/editor.stet takes the same steps one
// at a time, so that an edit redoes only some of them. A new setting belongs in both.
import ./call { Call }
import ./finished { Video }
import ./library { Demo }
import ./log
import ./log_entries { Problem }

// `recorded` is the call before any trims, with its guests marked. `problems` are the log's.
pub data Production { recorded: Call, problems: List<Problem>, video: Video }

pub fn of(demo: Demo) -> Production {
  log.Reading { call, problems, .. } = take log.read(demo.log, demo.pace.interjection)
  recorded = demo.guests.mark(call)
  video = finished.video_of(recorded, demo.pace, demo.overrides.pins, demo.trims)
  Production { recorded, problems, video }
}
