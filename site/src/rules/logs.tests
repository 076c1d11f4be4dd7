// Logs that several tests use. Here and in the tests, a slash separates a log's lines.

pub fn with_line_breaks(lines: Str) -> Text { lines.replace(" / ", "\n") }

// Judy is the one whom tests mark as a guest.
pub const three_join = "0:00 Judy joins / 0:00 Ana joins / 0:00 Ben joins"

pub const dropout = "0:30 Ana leaves / 0:40 Ana joins"

pub const ana_then_ben = "0:00 Ana joins / 0:00 Ben joins / 0:20-0:50 Ana speaks / 0:50-1:20 Ben speaks / 1:30 recording ends"

pub const question_from_judy = "{three_join} / 0:20-0:50 Ana speaks / 0:50-1:00 Judy speaks / 1:00-1:10 Ben speaks / 1:30 recording ends"

pub const talk_over_slides =
  "0:00 Ana joins / 0:00-1:00 Ana speaks / 0:04-1:00 Ana shares / 1:20 recording ends"

pub const talk_with_dropout = "0:00 Ana joins / 0:00 Ben joins / 0:10-1:20 Ana speaks / 0:10-1:20 Ana shares / {dropout} / 1:30 recording ends"
