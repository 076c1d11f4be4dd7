// Times as people write them, such as 1:05, 1:05.25 and 14:01:05.
import ./span { Span, Time, hour, minute, second }

pub fn parse(text: Str) -> Time? {
  (whole, fraction) = text.trim().cut('.')
  seconds = match whole.split(':').list() {
    [m, s] => try number(m, below: 1000) * 60 + try number(s, below: 60)
    [h, m, s] => try number(h, below: 100) * 3600 + try number(m) * 60 + try number(s)
    else => return none
  }

  Time.of(seconds * second + try milliseconds(fraction else "0"))
}

pub proof fn reads_minutes_and_seconds(minutes: Size, seconds: Size) {
  require minutes < 1000 and seconds < 60
  claim parse("{minutes}:{seconds.zero_pad(2)}") == (minutes * 60 + seconds) * 1000
}

pub proof fn reads_hours_too(hours: Size, minutes: Size, seconds: Size) {
  require hours < 24 and minutes < 60 and seconds < 60

  spec text = "{hours}:{minutes.zero_pad(2)}:{seconds.zero_pad(2)}"
  claim parse(text) == (hours * 3600 + minutes * 60 + seconds) * 1000

  prove every byte in text.bytes { byte is '0'..='9' | ':' }
  prove text.trim() == text
  prove text.cut('.') == (text, none)
  prove milliseconds("0") == 0
  prove text.parts(':').size == 3
  prove text.parts(':')[0] == "{hours}"
  prove text.parts(':')[1] == minutes.zero_pad(2)
  prove text.parts(':')[2] == seconds.zero_pad(2)
  prove number("{hours}", below: 100) == hours
  prove number(minutes.zero_pad(2)) == minutes and number(seconds.zero_pad(2)) == seconds
}

pub type Half = am | pm

// A time of day, and whether its log writes times by the 12-hour clock.
pub data ClockTime { at: Time, has_am_or_pm: Bool }

// A time by a 12-hour clock, which is hours and minutes, and perhaps seconds.
pub fn parse_clock(text: Str, half: Half) -> Time? {
  has_seconds = text.split(':').list().size > 2
  at = try parse(if has_seconds { text } else { "{text}:00" })
  if not (1 <= at / hour <= 12) { return none }
  at % (12 * hour) + if half is :pm { 12 * hour } else { 0 }
}

fn number(digits: Str, below: Int = 60) -> Int? {
  value = try digits.parse_digits(10)
  if value < below { Int(value) } else { none }
}

// Digits past the third are finer than a Time can hold, and are dropped.
fn milliseconds(digits: Str) -> Int? {
  if digits.is_empty() or not digits.bytes.all(byte => byte.is_digit()) { return none }
  number(digits.first_bytes(3).pad_end(3, fill: '0'), below: second)
}

// Writes the time exactly, with no more decimals than it needs.
pub fn show(at: Time) -> Text { whole_seconds(at) + decimals(at) }

// Always has one decimal, so that a running clock keeps its width.
pub fn show_tenths(at: Time) -> Text { "{whole_seconds(at)}.{at % second / 100}" }

pub fn show_span(span: Span) -> Text { "{show(span.from)}–{show(span.to)}" }

// Always has hours and seconds, so it can be copied into the log.
pub fn show_clock(time: ClockTime) -> Text {
  hours = time.at / hour % 24
  (minutes, seconds) = (time.at % hour / minute, time.at % minute / second)
  rest = "{minutes.zero_pad(2)}:{seconds.zero_pad(2)}{decimals(time.at)}"
  if not time.has_am_or_pm { return "{hours}:{rest}" }
  "{(hours + 11) % 12 + 1}:{rest} {if hours < 12 { "AM" } else { "PM" }}"
}

pub fn show_seconds(length: Time) -> Text { "{length / second}{decimals(length)} s" }

fn whole_seconds(at: Time) -> Text {
  seconds = (at % minute / second).zero_pad(2)
  minutes = at % hour / minute
  if at < hour { "{minutes}:{seconds}" } else { "{at / hour}:{minutes.zero_pad(2)}:{seconds}" }
}

fn decimals(at: Time) -> Text {
  rest = at % second
  if rest == 0 { return "" }
  if rest % 100 == 0 { return ".{rest / 100}" }
  if rest % 10 == 0 { ".{(rest / 10).zero_pad(2)}" } else { ".{rest.zero_pad(3)}" }
}
