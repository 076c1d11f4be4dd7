// Checks the reader against a slow replay of the log, which follows README.md a second at a time.
import ./call { face, screen }
import ./calls { read_by_default }
import ./demos { clips_of }
import ./library { Demo }
import ./log
import ./pace { Interjection, Pace }
import ./scenes
import ./span { second }
import ./timecode

type Who = ana | ben

table Step       | words: Str       | may_have_range: Bool {
  joins          | "joins"          | true
  leaves         | "leaves"         | false
  speaks         | "speaks"         | true
  stops_speaking | "stops speaking" | false
  shares         | "shares"         | true
  stops_sharing  | "stops sharing"  | false
}

// Times are in seconds. `wait` is the time since the line before.
type Wait = Int where 0 <= it <= 2
type Length = Int where 1 <= it <= 20

// Chance alone would seldom put a start and its end together, so `is_undone` adds the end.
data Drawn { who: Who, step: Step, wait: Wait, length: Length?, is_undone: Bool }

table end_for(start: Step) -> Step? {
  :joins  => :leaves
  :speaks => :stops_speaking
  :shares => :stops_sharing
  else    => none
}

data Line { who: Who, step: Step, at: Int, until: Int? = none }

// Both begin in the call, so that most of what's drawn counts.
fn lines_of(drawn: [Drawn]) -> List<Line> {
  var lines = Who.all.map(who => Line { who, step: :joins, at: 0 }), at = 0
  for it in drawn {
    at += it.wait
    until = if it.step.may_have_range { it.length.map(length => at + length) } else { none }
    lines.push(Line { who: it.who, step: it.step, at, until })
    if it.is_undone and end_for(it.step) is some(step) {
      lines.push(Line { who: it.who, step, at })
    }
  }

  lines
}

fn Line.text(self) -> Text {
  range = if @until is some(until) { "-{timecode.show(until * second)}" } else { "" }
  "{timecode.show(@at * second)}{range} {@who.name} {@step.words}"
}

fn Line.undoes(self, start: Line) -> Bool {
  @at == start.at and @who == start.who and @step == end_for(start.step)
}

// When the recording ends, which is after any range has.
fn end_of(lines: [Line]) -> Int { lines[lines.size - 1].at + 21 }

fn log_of(lines: [Line]) -> Text {
  ending = "{timecode.show(end_of(lines) * second)} recording ends"
  "{lines.map(line => line.text()).join("\n")}\n{ending}"
}

// A line that's still in force. `has_stop` is for speech whose speaker's next line about speaking
// is a stop.
data Begun { line: Line, has_stop: Bool }

data Replay { limit: Interjection, going_on: List<Begun> = [] }

fn Replay.has(self, who: Who, step: Step) -> Bool {
  @going_on.any(it => it.line.who == who and it.line.step == step)
}

fn Replay.is_doing(self, who: Who, step: Step) -> Bool { @has(who, :joins) and @has(who, step) }

fn Replay.end(edit self, is_over: fn(Line) -> Bool) { @going_on.retain(it => not is_over(it.line)) }

fn Replay.follow(edit self, line: Line, later: [Line]) {
  next = later.first_where(it => it.who == line.who and it.step is :speaks | :stops_speaking)
  has_stop = next?.step == :stops_speaking
  is_brief = has_stop and next is some(stop) and (stop.at - line.at) * second < @limit
  if line.step is :speaks and line.until is none {
    @going_on.retain(it => {
      is_open = it.line.step is :speaks and it.line.until is none and not it.has_stop
      not is_open or (is_brief and it.line.who != line.who)
    })
  }

  match line.step {
    :joins | :speaks | :shares => @going_on.push(Begun { line, has_stop })
    :leaves => @end(it => it.who == line.who and (it.step is :joins or it.until is none))
    :stops_speaking => @end(it => it.who == line.who and it.step is :speaks)
    :stops_sharing => @end(it => it.who == line.who and it.step is :shares)
  }
}

// Up to the line on which they leave, someone who's reconnecting is still sharing.
fn restart_share(edit lines: List<Line>, who: Who, before: Size) {
  first = lines[..before].find_where(it => it.who == who and it.step is :shares | :stops_sharing)
  start = first else return
  stop = lines.find_where(it => it.undoes(lines[start])) else return
  lines.insert(start, lines.remove(stop))
}

fn Replay.play_second(edit self, lines: [Line], now: Int) {
  @end(it => it.until == now)
  var to_come = lines.filter(line => line.at >= now)
  while to_come.first()?.at == now {
    line = to_come.remove(0)
    is_again = line.step is :joins | :shares and @is_doing(line.who, line.step)
    if is_again and to_come.find_where(it => it.undoes(line)) is some(index) {
      end = to_come.remove(index)
      if end.step is :leaves and @has(end.who, :shares) {
        restart_share(edit to_come, end.who, before: index)
      }

      @follow(end, [])
    }

    @follow(line, to_come)
  }

  away = Who.all.filter(who => not @has(who, :joins))
  @end(it => away.has(it.who) and it.until is none)
}

fn Replay.newest_screen(self) -> call.Source? {
  newest = try @going_on.last_where(it => it.line.step is :shares and @has(it.line.who, :joins))
  screen(newest.line.who.name)
}

fn compare_with_replay(lines: [Line], limit: Interjection) {
  read = log.read(log_of(lines), limit).call
  var replay = Replay { limit }
  for now in 0..end_of(lines) {
    replay.play_second(lines, now)
    at = now * second
    sources = read.feeds_at(at).map(feed => feed.source)
    for who in Who.all {
      is_heard = read.speech.any(it => it.person == who.name and it.span.has(at))
      expect sources.has(face(who.name)) == replay.has(who, :joins)
      expect sources.has(screen(who.name)) == replay.is_doing(who, :shares)
      expect is_heard == replay.is_doing(who, :speaks)
    }

    expect scenes.screen_at(read, at) == replay.newest_screen()
  }
}

test "who's there, speaking and sharing, and whose screen is newest, all match the replay" (
  drawn: List<Drawn>,
  any_limit: Interjection,
) {
  compare_with_replay(lines_of(drawn), each(any_limit, 2 * second))
}

test "every order of five joins, leaves, shares and stops at one time matches the replay" {
  steps: List<Step> = [:joins, :leaves, :shares, :stops_sharing]
  (stay, share) = (each(1, 2, 9), each(none, some(2), some(9)))
  for number in 0..steps.size.pow(5) {
    var lines: List<Line> = [
      Line { who: :ana, step: :joins, at: 0, until: stay },
      Line { who: :ana, step: :shares, at: 0, until: share },
    ]

    for place in 0..5 {
      lines.push(Line {
        who: :ana,
        step: steps[number / steps.size.pow(place) % steps.size],
        at: 2,
      })
    }

    compare_with_replay(lines, 0)
  }
}

type Percent = Int where 0 <= it < 100

test "a listener's interjections change nothing in the track, with a range or with a stop" (
  drawn: List<Drawn>,
  interjections: List<(Length, Percent, Bool)>,
  pace: Pace,
) {
  if pace.interjection == 0 { return }
  quiet = Demo { id: 1, title: "", log: "0:00 cy joins\n{log_of(lines_of(drawn))}", pace }
  var noisy = copy quiet, at = 0
  for (pause, percent, is_range) in interjections {
    // Each comes more than a breath after the last, so that they don't add up to a turn.
    from = at + second + pause * 100
    at = from + pace.interjection * percent / 100
    (start, stop) = (timecode.show(from), timecode.show(at))
    noisy.log.add(
      if is_range {
        "\n{start}-{stop} cy speaks"
      } else {
        "\n{start} cy speaks\n{stop} cy stops speaking"
      }
    )
  }

  expect clips_of(noisy) == clips_of(quiet)
}

test "a start and its end at one time neither take anyone off nor bring anyone on" (
  drawn: List<Drawn>,
  who: Who,
  seconds: u8,
) {
  lines = lines_of(drawn.map(it => Drawn { ..it, length: none }))
  (start, end) = each(("joins", "leaves"), ("starts sharing", "stops sharing"))
  time = timecode.show(Int(seconds) % end_of(lines) * second + 500)
  plain = log_of(lines)
  doubled = "{plain}\n{time} {who.name} {start}\n{time} {who.name} {end}"
  [before, after] = [plain, doubled].map(text => {
    // Leaving ends a share that has no range, even in a reconnection.
    read_by_default(text).call.feeds.filter(it => start != "joins" or it.source.kind is :face)
  }) else panic("there are two")

  expect after == before
}
