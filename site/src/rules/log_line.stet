// Reads one line of a log: a time or a range of times, a name, and what that person did.
import unicode
import ./span { Time }
import ./timecode { Half }

pub type Verb =
  | joins
  | leaves
  | speaks
  | stops_speaking
  | shares
  | stops_sharing
  | recording_starts
  | recording_ends

// `person` is empty on a line about the recording.
pub data Entry {
  line: Size,
  at: Time,
  until: Time?,
  has_am_or_pm: Bool = false,
  person: Text,
  verb: Verb,
}

pub table Unreadable | message: Str {
  no_time            | "Begin with a time such as 1:05, or a range such as 1:05-1:30."
  no_clock_time      | "With AM or PM, write an hour from 1 to 12 and its minutes, as in 2:05 PM."
  no_verb            | "After the time, write a name and then joins, leaves, speaks or shares."
  needs_one_time     | "This happens at one time, so it can’t have a range."
  unclear_stop       | "With more words after it, “stop” or “end” is unclear. Write “Ana sharing stops” to end something, or use a colon for a remark, as in “Ana speaking: Stop me”."
}

pub fn parse(text: Str, line: Size) -> Entry {
  claim if succeeds { result.line == line }

  words = words_of(text)
  (times, event_start) = leading_times(words.map(word => with_hyphens(word)))
  (at, until, has_am_or_pm) = parse_times(times)
  (person, verb) = parse_event(words[event_start..]) else fail Unreadable.no_verb
  if until is not none and verb is not :joins | :speaks | :shares { fail Unreadable.needs_one_time }
  Entry { line, at, until, has_am_or_pm, person, verb }
}

// Commas, quotes and brackets count as spaces, so rows from a spreadsheet or a chat read too.
fn words_of(text: Str) -> List<Text> {
  var spaced = ""
  for letter in unicode.trim(text).chars {
    spaced.push_char(match letter {
      ',' | ';' | '"' | '[' | ']' | '|' | '\u{a0}' => ' '
      else => letter
    })
  }

  spaced.words().list().map(word => Text(word))
}

// A dash or an arrow is a hyphen in a range or a name, though only a hyphen makes two words one.
fn with_hyphens(text: Str) -> Text {
  text.replace("–", "-").replace("—", "-").replace("→", "-").replace(">", "-")
}

// The words that are about time, with each AM or PM joined to its time, and where the rest begin.
fn leading_times(words: [Text]) -> (List<Text>, Size) {
  var times = List<Text>()
  for index, word in words {
    if is_about_time(word) {
      times.push(word)
    } else if edit times.last() is some(last)
        and is_about_time("{last}{word}")
        and not is_named_am_or_pm(words[index..]) {
      last.add(word)
    } else {
      return (times, index)
    }
  }

  (times, words.size)
}

fn is_about_time(word: Str) -> Bool {
  word == "to" or word.split('-').list().all(part => {
    cut_half(part).0.bytes.all(byte => byte is '0'..='9' | ':' | '.')
  })
}

fn is_named_am_or_pm(event: [Text]) -> Bool {
  parse_event(event) is some((person, _)) and Half.from_name(with_plain_half(person)) is not none
}

// "P.M." becomes "pm".
fn with_plain_half(text: Str) -> Text { text.lower_ascii().replace(".m.", "m").replace(".m", "m") }

// Takes off an AM or a PM that follows a digit. Some clocks put a narrow space between the two.
fn cut_half(time: Str) -> (Text, Half?) {
  plain = with_plain_half(without_period_or_colon(time))
  for half in Half.all {
    digits = unicode.trim(plain.strip_suffix(half.name) else continue)
    if digits.bytes.last() is some('0'..='9') { return (digits, half) }
  }

  (time, none)
}

// Also says whether there's an AM or a PM. If a range has only one, it applies to both ends.
fn parse_times(words: [Text]) -> (Time, Time?, Bool) {
  joined = words.filter(word => word != "to").join(" ").replace("-", " ")
  ends = joined.words().list().map(end => cut_half(end))
  either = ends.filter_map(((_, half)) => half).first()
  match ends.map(((digits, half)) => parse_time(digits, if half is none { either } else { half })) {
    [at] => (at, none, either is not none)
    [at, until] => (at, some(until), either is not none)
    else => fail Unreadable.no_time
  }
}

fn parse_time(digits: Str, half: Half?) -> Time {
  match half {
    some(given) => timecode.parse_clock(digits, given) else fail Unreadable.no_clock_time
    none => timecode.parse(digits) else fail Unreadable.no_time
  }
}

// The name is all that comes before the verb, which may be several words. The rest is a remark.
fn parse_event(words: [Text]) -> (Text, Verb)? {
  lower = words.map(word => word.lower_ascii())
  plain = lower.map(word => without_period_or_colon(word))
  if plain is ["recording", word, ..] {
    if means_start(word) { return ("", :recording_starts) }
    if StopWord.from_name(word)?.for_recording == true { return ("", :recording_ends) }
  }

  for at in 1..plain.size {
    verb = verb_for(lower[at], without_owner(lower[at + 1..])) else continue
    name_end = if at > 1 and plain[at - 1] is "has" | "is" { at - 1 } else { at }
    return (without_period_or_colon(with_hyphens(words[..name_end].join(" "))), verb)
  }

  none
}

fn without_period_or_colon(text: Str) -> Text {
  text.strip_suffix(":") else text.strip_suffix(".") else text
}

// "her screen share" becomes "screen share".
fn without_owner(words: [Text]) -> [Text] {
  is_owned =
    words is ["his" | "her" | "their", thing, ..] and without_period_or_colon(thing) == "screen"
  if is_owned { words[1..] } else { words }
}

// `written` may be the activity itself, or a word for starting or stopping that comes before it.
fn verb_for(written: Str, rest: [Text]) -> Verb? {
  word = without_period_or_colon(written)
  if plain_verb(word) is some(verb) {
    is_noun = word.ends_with("ing") or word is "speak" | "share"
    if not is_noun { return verb }
    return match sequel_to(written, rest) {
      :stop => end_of(verb)
      :remark => verb
      :unclear => fail Unreadable.unclear_stop
    }
  }

  // As in "started screen sharing".
  next = without_period_or_colon(try rest.first())
  activity = if next == "screen" { Verb.shares } else { try plain_verb(next) }
  if means_start(word) { return activity }
  if StopWord.from_name(word)?.before == true { end_of(activity) } else { none }
}

// When a word that comes after the activity ends it. It's alone if no more words follow.
type Stops = always | if_alone | not_at_all

// The words for stopping, and where each one counts: straight after the activity ("sharing stops"),
// after a colon ("sharing: stopped"), before it ("finished sharing"), or in "recording ends".
table StopWord | after: Stops | after_colon: Stops | before: Bool | for_recording: Bool {
  stopped      | :always      | :always            | true         | true
  ended        | :always      | :always            | true         | true
  stops        | :always      | :if_alone          | true         | true
  ends         | :always      | :if_alone          | true         | true
  stop         | :if_alone    | :if_alone          | true         | true
  end          | :if_alone    | :if_alone          | false        | false
  finished     | :not_at_all  | :not_at_all        | true         | false
  finishes     | :not_at_all  | :not_at_all        | true         | false
}

// What the words after an activity amount to. Having none is like having a remark.
type Sequel = stop | remark | unclear

fn sequel_to(activity: Str, rest: [Text]) -> Sequel {
  at = rest.find_where(word => not is_filler(word)) else return :remark
  if activity.ends_with(":") or rest[..at].any(word => word.ends_with(":")) {
    sequel_after_colon(rest[at], rest[at + 1..])
  } else {
    sequel_straight_after(rest[at..].join(" "))
  }
}

// A word that has to be alone, and isn't, could be read either way, as in "share stop - thanks".
fn sequel_straight_after(text: Str) -> Sequel {
  (word, more) = cut_word(text)
  match (StopWord.from_name(word)?.after else :not_at_all) {
    :always => :stop
    :if_alone if not more.char_list().any(is_in_word) => :stop
    :if_alone if not continues_with_hyphen(more) => :unclear
    else => :remark
  }
}

// What follows a colon is usually a remark, as in "speaking: Stop me if I overrun".
fn sequel_after_colon(word: Str, more: [Text]) -> Sequel {
  match (StopWord.from_name(without_period_or_colon(word))?.after_colon else :not_at_all) {
    :always => :stop
    :if_alone if more.all(it => is_filler(it)) => :stop
    else => :remark
  }
}

// As in "sharing end-to-end tests", where "end" is only part of a word.
fn continues_with_hyphen(more: Str) -> Bool {
  more.char_list() is ['-', next, ..] and is_in_word(next)
}

// These may come between an activity and its word for stopping, as in "sharing has ended".
fn is_filler(word: Str) -> Bool { without_period_or_colon(word) is "screen" | "has" | "is" }

// The letters and digits that the text begins with, and all the rest.
fn cut_word(text: Str) -> (Text, Text) {
  var size = 0
  for letter in text.chars {
    if not is_in_word(letter) { break }
    size += letter.utf8_size()
  }

  (text[..size], text[size..])
}

fn is_in_word(letter: Char) -> Bool { unicode.is_letter(letter) or unicode.is_digit(letter) }

table end_of(activity: Verb) -> Verb? {
  :speaks => :stops_speaking
  :shares => :stops_sharing
  else    => none
}

fn means_start(word: Str) -> Bool { word is "start" | "starts" | "started" | "begins" | "began" }

table plain_verb(word: Str) -> Verb? {
  "join" or "joins" or "joined" or "rejoins" or "rejoined" => :joins
  "leave" or "leaves" or "left"                => :leaves
  "speak" or "speaks" or "spoke" or "speaking" => :speaks
  "talks" or "talked" or "talking"             => :speaks
  "share" or "shares" or "shared" or "sharing" => :shares
  "presents" or "presented" or "presenting"    => :shares
  else                                         => none
}
