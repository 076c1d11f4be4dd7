// Reads one line of a log: a time or a range of times, a name, and what that person did.
import unicode
import ./span { Time }
import ./timecode

pub type Verb =
  | joins
  | leaves
  | speaks
  | stops_speaking
  | shares
  | stops_sharing
  | recording_starts
  | recording_ends

// `person` is empty on a line about the recording.
pub data Entry { line: Size, at: Time, until: Time?, person: Text, verb: Verb }

pub table Unreadable | message: Str {
  no_time            | "Begin with a time such as 1:05, or a range such as 1:05-1:30."
  no_verb            | "After the time, write a name and then joins, leaves, speaks or shares."
  needs_one_time     | "This happens at one time, so it can’t have a range."
}

pub fn parse(text: Str, line: Size) -> Entry {
  words = words_of(text)
  time_count = words.find_where(word => not is_about_time(word)) else words.size
  (at, until) = parse_times(words[..time_count]) else fail Unreadable.no_time
  (person, verb) = parse_event(words[time_count..]) else fail Unreadable.no_verb
  if until is not none and verb is not :joins | :speaks | :shares { fail Unreadable.needs_one_time }
  Entry { line, at, until, person, verb }
}

// Commas, quotes and brackets count as spaces, so rows from a spreadsheet or a chat read too.
fn words_of(text: Str) -> List<Text> {
  var spaced = ""
  for letter in unicode.trim(text).chars {
    spaced.push_char(match letter {
      ',' | ';' | '"' | '[' | ']' | '|' | '\u{a0}' => ' '
      '–' | '—' | '→' | '>' => '-'
      else => letter
    })
  }

  spaced.words().list().map(word => Text(word))
}

fn is_about_time(word: Str) -> Bool {
  word == "to" or word.bytes.all(byte => byte is '0'..='9' | ':' | '.' | '-')
}

fn parse_times(words: [Text]) -> (Time, Time?)? {
  joined = words.filter(word => word != "to").join(" ").replace("-", " ")
  match joined.words().list() {
    [at] => (try timecode.parse(at), none)
    [at, until] => (try timecode.parse(at), some(try timecode.parse(until)))
    else => none
  }
}

// The name is all that comes before the verb, and whatever follows the verb is only a remark.
fn parse_event(words: [Text]) -> (Text, Verb)? {
  plain = words.map(word => without_stop(word).lower_ascii())
  if plain is ["recording", word, ..] {
    if means_start(word) { return ("", :recording_starts) }
    if means_stop(word) { return ("", :recording_ends) }
  }

  for at in 1..plain.size {
    verb = verb_for(plain[at], plain.get(at + 1) else "") else continue
    name_end = if at > 1 and plain[at - 1] is "has" | "is" { at - 1 } else { at }
    return (without_stop(words[..name_end].join(" ")), verb)
  }

  none
}

fn without_stop(text: Str) -> Text { text.strip_suffix(":") else text.strip_suffix(".") else text }

fn verb_for(word: Str, next: Str) -> Verb? {
  if not means_start(word) and not means_stop(word) { return plain_verb(word) }

  // As in "started screen sharing".
  activity = if next == "screen" { Verb.shares } else { try plain_verb(next) }
  if means_start(word) { return activity }
  match activity {
    :speaks => :stops_speaking
    :shares => :stops_sharing
    else => none
  }
}

fn means_start(word: Str) -> Bool { word is "start" | "starts" | "started" | "begins" | "began" }

fn means_stop(word: Str) -> Bool { word is "stop" | "stops" | "stopped" | "ends" | "ended" }

table plain_verb(word: Str) -> Verb? {
  "join" or "joins" or "joined" or "rejoins" or "rejoined" => :joins
  "leave" or "leaves" or "left"                => :leaves
  "speak" or "speaks" or "spoke" or "speaking" => :speaks
  "talks" or "talked" or "talking"             => :speaks
  "share" or "shares" or "shared" or "sharing" => :shares
  "presents" or "presented" or "presenting"    => :shares
  else                                         => none
}
