import ./calls { read_by_default }
import ./logs { with_line_breaks }
import ./timecode

fn feeds(text: Str) -> List<Text> {
  read_by_default(text).call.feeds
    .map(feed => "{feed.source.label()} {timecode.show_span(feed.span)}")
}

fn speech(text: Str) -> List<Text> {
  read_by_default(text).call.speech.map(it => "{it.person} {timecode.show_span(it.span)}")
}

fn problem_lines(text: Str) -> List<Size> {
  read_by_default(text).problems.map(problem => problem.line)
}

expect read_by_default("") == Reading {}
expect feeds("0:00 Ana joins") == ["Ana 0:00–0:10"]
expect problem_lines("0:00 Ana joins\n0:00 recording ends") == [2]

test "lines may come in any order and any case, and people may come back" {
  text = "# A comment\r\n0:50 Ana joins\r\n0:20 ana leaves\n\n0:05 ANA joins\n1:00 recording ends"
  expect feeds(text) == ["Ana 0:05–0:20", "Ana 0:50–1:00"]
  expect problem_lines(text) == []
}

test "coming back resumes a share only if it has a range" {
  text = "0:00 Ana joins\n0:10-0:50 Ana shares\n0:20 Ana leaves\n0:30 Ana joins"
  expect feeds(text)
    == ["Ana 0:00–0:20", "Ana 0:30–0:50", "Ana’s screen 0:10–0:20", "Ana’s screen 0:30–0:50"]
  expect feeds(text.replace("-0:50", ""))
    == ["Ana 0:00–0:20", "Ana 0:30–0:40", "Ana’s screen 0:10–0:20"]
}

test "a range that begins while its person is away is marked, unless they leave just after it" {
  (range, leave) = ("0:20-0:50 Ana speaks", "0:20 Ana leaves")
  for (lines, marked) in [("{range}\n{leave}", 0), ("{leave}\n{range}", 1)] {
    text = "0:00 Ana joins\n{lines}\n0:30 Ana joins"
    expect speech(text) == ["Ana 0:30–0:50"] and problem_lines(text).size == marked
  }
}

test "a stop while its person is away is marked, and still ends a range for good" {
  text = "0:00-0:20 Ana joins\n0:10-0:50 Ana speaks\n0:25 Ana stops speaking\n0:30 Ana joins"
  expect speech(text) == ["Ana 0:10–0:20"] and problem_lines(text) == [3]
}

test "speech with no range lasts until it's stopped, or else until the next speaker" {
  start = "0:00 Ana joins\n0:00 Ben joins\n0:01 Ana speaks\n0:03-0:04 Ben speaks\n0:09 Ben speaks\n"
  expect speech(start) == ["Ana 0:01–0:09", "Ben 0:03–0:04", "Ben 0:09–0:19"]
  expect speech(start + "0:12 Ana stops speaking")[0] == "Ana 0:01–0:12"
}

test "a brief line ends other speech as any does, unless its next line about speaking is a stop" {
  start = "0:00 Ana joins\n0:00 Ben joins\n0:00 Ana speaks\n0:20 Ben speaks\n"
  expect speech("{start}0:20.5 Ben shares\n0:21 Ben stops speaking")[0] == "Ana 0:00–0:30.5"
  rest = each("0:21 Ben leaves", "0:21 Ben speaks\n0:21.5 Ben stops speaking")
  expect speech(start + rest)[0] == "Ana 0:00–0:20"
}

test "what someone does outside the call is reported, and left out" {
  text = "0:10 Ana joins\n0:05-0:20 Ana speaks\nhello\n0:12 Anna leaves\n0:19-0:15 Ana shares"
  expect speech(text) == ["Ana 0:10–0:20"]
  expect problem_lines(text) == [2, 3, 4, 5]
}

test "clock times count from the start of the recording, even past midnight" {
  expect feeds("14:00:30 Ana joins\n14:01:00 Ana leaves") == ["Ana 0:00–0:30"]
  late = "23:50:00 Ana joins\n23:59:00 recording starts\n00:02:00 Ana leaves"
  expect feeds(late) == ["Ana 0:00–3:00"]
}

test "a recording that was restarted runs from its first start to its last end" {
  text = "0:00 Ana joins\n0:05 recording starts\n0:10 recording ends\n0:20 recording starts\n0:45 recording ends"
  expect feeds(text) == ["Ana 0:00–0:40"]
}

type Step = joins | leaves | shares | stops
type Who = ana | ben

test "the feeds match a replay of the log, second by second" (steps: List<(Who, Step)>) {
  var text = "{timecode.show((steps.size + 1) * second)} recording ends"
  for index, (who, step) in steps {
    text = "{timecode.show(index * second)} {who.name} {step.name} sharing\n{text}"
  }

  call = read_by_default(text).call
  var present = Set<Who>(), sharing = Set<Who>()
  for index, (who, step) in steps {
    if step is :joins { present.add(who) }
    if step is :leaves { present.swap_remove(who) }
    if step is :shares and present.has(who) { sharing.add(who) }
    if step is :leaves | :stops { sharing.swap_remove(who) }

    sources = call.feeds_at(index * second).map(feed => feed.source)
    for person in Who.all {
      expect sources.has(face(person.name)) == present.has(person)
      expect sources.has(screen(person.name)) == sharing.has(person)
    }
  }
}

test "whoever has a feed is listed, and is in the call throughout" (events: List<calls.Event>) {
  expect read_by_default(calls.log_of(events)).call.is_consistent()
}

test "AM or PM belongs to the time, and not to the name" {
  text =
    "2:00:00 PM Ana joins\n2:00:05pm Ben joins\n2:00:10 PM Ana speaks\n2:01:00 PM recording ends"
  expect read_by_default(text).call.people == ["Ana", "Ben"] and problem_lines(text) == []
  expect feeds(text) == ["Ana 0:00–1:00", "Ben 0:05–1:00"]
}

test "a call can cross noon" {
  text = "11:59:00 AM Ana joins\n11:59:30 am Ben joins\n12:00:10-12:00:40 PM Ben speaks\n12:01 PM recording ends"
  expect feeds(text) == ["Ana 0:00–2:00", "Ben 0:30–2:00"]
  expect speech(text) == ["Ben 1:10–1:40"] and problem_lines(text) == []
}

test "a time just after 12 AM is a clock time" {
  expect feeds("12:10 AM Ana joins\n12:12 AM Ana leaves") == ["Ana 0:00–2:00"]
}

test "an hour past 12 is marked, but someone can still be called PM" {
  text = "13:00:00 PM Ana joins\n0:05 PM joins"
  expect problem_lines(text) == [1] and feeds(text) == ["PM 0:05–0:15"]
}

type TimeOfDay = Int where 0 <= it < 24 * hour
type Marked = both | first | last

data Spelling {
  is_lower: Bool,
  is_spaced: Bool,
  has_seconds: Bool,
  marked: Marked,
  joint: Joint,
  letters: Letters,
}

table Letters | am: Str | pm: Str {
  plain       | "AM"    | "PM"
  one_stop    | "A.M"   | "P.M"
  two_stops   | "A.M."  | "P.M."
}

table Joint | text: Str {
  dash      | "-"
  spaced    | " – "
  word      | " to "
  comma     | ","
}

fn Spelling.clock(self, at: Int, is_marked: Bool = true) -> Text {
  (hours, minutes, rest) = (at / hour % 24, at / 60_000 % 60, at % 60_000)
  var text = "{(hours + 11) % 12 + 1}:{minutes.zero_pad(2)}"
  if @has_seconds or rest > 0 { text.add(":{(rest / second).zero_pad(2)}") }
  if rest % second > 0 { text.add(".{(rest % second).zero_pad(3)}") }
  if not is_marked { return text }
  if @is_spaced { text.add(" ") }
  text.add(if hours < 12 { @letters.am } else { @letters.pm })
  if @is_lower { text.lower_ascii() } else { text }
}

fn Spelling.range(self, from: Int, to: Int) -> Text {
  marked = if from / (12 * hour) == to / (12 * hour) { @marked } else { Marked.both }
  @clock(from, is_marked: marked != :last) + @joint.text + @clock(to, is_marked: marked != :first)
}

test "a call reads the same by a 12-hour clock, whenever it starts and however that's written" (
  events: List<(calls.Event, Spelling)>,
  opening: Spelling,
  any_time: TimeOfDay,
) {
  start = each(any_time, 60_000, 12 * hour - 60_000, 13 * hour - 60_000, 24 * hour - 60_000)
  first = each("ana joins", "recording starts")
  var elapsed = "0:00 {first}\n", clocked = "{opening.clock(start)} {first}\n"
  for (event, spelling) in events {
    (from, to) = (Int(event.at) * 5000, (Int(event.at) + event.length + 1) * 5000)
    what = "{event.who.name} {event.doing.name}\n"
    if event.doing is :leaves {
      elapsed.add("{timecode.show(from)} {what}")
      clocked.add("{spelling.clock(start + from)} {what}")
    } else {
      elapsed.add("{timecode.show(from)}-{timecode.show(to)} {what}")
      clocked.add("{spelling.range(start + from, start + to)} {what}")
    }
  }

  loose_zero: ClockTime? = if first == "ana joins" {
    ClockTime { at: start, has_am_or_pm: true }
  } else {
    none
  }

  expect read_by_default(clocked) == Reading { ..read_by_default(elapsed), loose_zero }
}

test "starting the recording at the time in the note moves nothing, and then no earlier line does" (
  spelling: Spelling,
  any_time: TimeOfDay,
  is_by_24_hours: Bool,
) {
  start = max(any_time, hour + 60_000)
  [earlier, first, last] = [start - 60_000, start, start + 30_000].map(at => {
    if is_by_24_hours { timecode.show(at) } else { spelling.clock(at) }
  }) else panic("there are three")

  text = "{last} Ana leaves\n{first} Ana joins"
  zero = read_by_default(text).loose_zero else panic("it has clock times")
  fixed = "{text}\n{timecode.show_clock(zero)} recording starts"
  expect read_by_default(fixed) == Reading { call: read_by_default(text).call }
  expect feeds("{fixed}\n{earlier} Ben joins").has("Ana 0:00–0:30")
}

test "a range's one PM applies to both ends, even if that makes it run backward" {
  expect problem_lines("11:58 AM Ana joins\n11:59-12:01 PM Ana speaks") == [2]
}

test "a recording that's restarted and not ended again runs to the end of the log" {
  text = "0:00 Ana joins\n0:05 recording starts\n0:10 recording stops\n0:20 recording starts\n0:30-2:05 Ben joins"
  expect feeds(text) == ["Ana 0:00–2:00", "Ben 0:25–2:00"] and problem_lines(text) == []
}

test "an end before the only start is marked, and the rest still count" {
  text = "0:00-1:00 Ana joins\n0:10 recording ends\n0:20 recording starts"
  expect feeds(text) == ["Ana 0:00–0:40"] and problem_lines(text) == [2]
}

test "a spreadsheet's share start and share stop are the two ends of one share" {
  text = "0:00,Ana,join\n0:10,Ana,share start\n0:40,Ana,share stop\n2:00,Ana,leave"
  expect feeds(text) == ["Ana 0:00–2:00", "Ana’s screen 0:10–0:40"] and problem_lines(text) == []
}

test "p.m. with its stops belongs to the time too" {
  text = "2:05 p.m. Ana joins\n2:06 p.m. Ben joins\n2:10 p.m. Ana leaves"
  expect feeds(text) == ["Ana 0:00–5:00", "Ben 1:00–5:00"] and problem_lines(text) == []
}

test "a time whose PM was left off is marked, and brings nobody in early" {
  text = "2:00 PM recording starts\n2:00-2:05 PM Ana joins\n{each("2:01", "2:01:00")} Ben joins"
  expect feeds(text) == ["Ana 0:00–5:00"] and problem_lines(text) == [3]
}

test "among times with AM or PM, one with neither is read as it was meant, or else marked" (
  spelling: Spelling,
  any_time: TimeOfDay,
  minutes_later: u8,
) {
  start = each(any_time / 60_000, 0, 12 * 60 - 1, 13 * 60 - 1, 24 * 60 - 1) * 60_000
  later = (Int(minutes_later) % 60 + 1) * 60_000
  by_24_hours = (start + later) % (24 * hour)
  is_by_24_hours = each(false, true) and by_24_hours >= hour
  time = if is_by_24_hours {
    timecode.show(by_24_hours)
  } else {
    spelling.clock(start + later, is_marked: false)
  }

  Reading { call, problems, .. } =
    read_by_default("{spelling.clock(start)} Ana joins\n{time} Ben joins")
  arrivals = call.feeds.map(feed => "{feed.source.person} {feed.span.from}")
  if is_by_24_hours or problems.is_empty() {
    expect arrivals == ["Ana 0", "Ben {later}"] and problems == []
  } else {
    expect arrivals == ["Ana 0"] and problems.map(problem => problem.line) == [2]
  }
}

// A slash separates lines that all have this time.
fn all_at(time: Str, lines: Str) -> Text {
  with_line_breaks(lines).lines().map(line => "\n{time} {line}").join("")
}

test "a reconnection reads as if the leave came just before the join, whatever is between them" {
  start = "0:00 Ana joins\n0:00 Ben joins\n0:10 Ana shares\n0:10-1:00 Ana speaks"
  between = each("Ben leaves", "Ana shares", "Ana speaks")
  written = start + all_at("0:30", "Ana joins / {between} / ana leaves")
  expect feeds(written) == feeds(start + all_at("0:30", "Ana leaves / Ana joins / {between}"))
  expect feeds(written)[0] == "Ana 0:00–1:00" and problem_lines(written) == []
}

test "a join excuses only one leave, and only for someone who's already in the call" {
  start = "0:00-1:00 Ben joins\n"
  gone: List<Text> = ["Ben 0:00–1:00", "Ana 0:00–0:30"]
  pair = all_at("0:30", "Ana joins / Ana leaves")
  expect feeds(start + pair) == ["Ben 0:00–1:00"]
  expect feeds("{start}0:00-0:30 Ana joins{pair}") == gone
  expect feeds("{start}0:00 Ana joins{pair}\n0:30 Ana leaves") == gone
}

test "a share that doesn't count any more isn't restarted by a start and a stop" {
  start =
    each("0:00 Ana shares\n0:10 Ana joins", "0:00-0:05 Ana joins\n0:00 Ana shares\n0:10 Ana joins")
  text = "{start}\n1:00 recording ends"
  expect feeds(text + all_at("0:20", "Ana shares / Ana stops sharing")) == feeds(text)
}

test "speech with the same time counts in the order in which it's written" {
  start = "0:00-1:00 Ana joins\n0:10 Ana speaks"
  expect speech(start + all_at("0:20", "Ana speaks / Ana stops speaking")) == ["Ana 0:10–0:20"]
  expect speech(start + all_at("0:20", "Ana stops speaking / Ana speaks"))
    == ["Ana 0:10–0:20", "Ana 0:20–1:00"]
}
