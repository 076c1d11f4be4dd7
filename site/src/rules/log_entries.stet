// Reads all the lines of a log, and puts them on one clock, with one spelling of each name.
import unicode
import ./log_line { Entry }
import ./reconnections
import ./span { Time, hour }

pub data Problem { line: Size, message: Text }

// The lines that make sense, in order of time, and the problems with the rest.
pub fn of(text: Str) -> (List<Entry>, List<Problem>) {
  claim are_in_order(result.0) and are_spelled_alike(result.0)
  claim every entry in result.0 { is_as_written(entry, text) }

  // No line, such as one that says someone left, is dropped without a word.
  claim accounts_for(text, text.lines().size, result.0, result.1)

  var problems = List<Problem>()
  var entries = parse_lines(text, edit problems)
  spec written = entries
  unify_names(edit entries)
  carry_past_midnight(edit entries)

  // These steps keep the prover from looking into how a line is read.
  prove are_spelled_alike(entries)
  prove every i, entry in entries {
    entry.line == written[i].line and means_the_same(entry, written[i])
  }

  prove every entry in entries { is_as_written(entry, text) }
  drop_wrong_times(edit entries, edit problems)
  spec unsorted = entries
  entries.sort_by(entry => entry.at)
  reconnections.put_ends_first(edit entries)
  prove every entry in unsorted { is_as_written(entry, text) }
  prove accounts_for(text, text.lines().size, unsorted, problems)
  (entries, problems)
}

// What the line with this number says, if it can be read.
fn entry_on(text: Str, line: Size) -> Entry? {
  log_line.parse(unicode.trim(try text.lines().get(line - 1)), line) catch _ { return none }
}

spec fn is_as_written(entry: Entry, text: Str) -> Bool {
  entry_on(text, entry.line) is some(written) and means_the_same(entry, written)
}

spec fn means_the_same(entry: Entry, written: Entry) -> Bool {
  entry.verb == written.verb
    and entry.has_am_or_pm == written.has_am_or_pm
    and unicode.name_key(entry.person) == unicode.name_key(written.person)
    and is_same_by_the_clock(entry.at, written.at)
    and (entry.until is none) == (written.until is none)
    and is_same_by_the_clock(entry.until else 0, written.until else 0)
}

spec fn is_same_by_the_clock(at: Int, written: Int) -> Bool {
  at == written or (written < 6 * hour and at == written + 24 * hour)
}

spec fn are_spelled_alike(entries: [Entry]) -> Bool {
  every a in entries {
    every b in entries {
      a.person == b.person or unicode.name_key(a.person) != unicode.name_key(b.person)
    }
  }
}

// Each of the first `count` lines is blank, a comment, an entry or a problem.
spec fn accounts_for(text: Str, count: Int, entries: [Entry], problems: [Problem]) -> Bool {
  every index, line in text.lines() {
    index >= count
      or unicode.trim(line).is_empty()
      or unicode.trim(line).starts_with("#")
      or mentions(index + 1, entries, problems)
  }
}

spec fn mentions(line: Int, entries: [Entry], problems: [Problem]) -> Bool {
  entries.any(entry => entry.line == line) or problems.any(problem => problem.line == line)
}

pub spec fn are_in_order(entries: [Entry]) -> Bool {
  every j in 0..entries.size {
    every i in 0..j { entries[i].at <= entries[j].at }
  }
}

fn parse_lines(text: Str, edit problems: List<Problem>) -> List<Entry> {
  claim every entry in result { entry_on(text, entry.line) == entry }
  claim accounts_for(text, text.lines().size, result, problems)

  var entries = List<Entry>()
  for index, line in text.lines() {
    content = unicode.trim(line)
    if content.is_empty() or content.starts_with("#") { continue }
    entry = log_line.parse(content, index + 1) catch unreadable {
      problems.push(Problem { line: index + 1, message: unreadable.message })
      continue
    }

    entries.push(entry)
  }

  entries
}

fn drop_wrong_times(edit entries: List<Entry>, edit problems: List<Problem>) {
  claim every entry in entries { (old entries).has(entry) }
  claim every line: Int {
    if mentions(line, old entries, old problems) { mentions(line, entries, problems) }
  }

  clock = entries.first_where(entry => entry.has_am_or_pm)?.at
  for entry in entries {
    if fault_of(entry, clock) is some(fault) {
      problems.push(Problem { line: entry.line, message: fault.message })
    }
  }

  entries.retain(entry => fault_of(entry, clock) is none)
}

table Fault | message: Str {
  backward  | "This range has to end after it begins."
  no_half   | "Other lines have AM or PM, so this time needs one too."
}

// `clock` is one of the log's times that has an AM or a PM.
fn fault_of(entry: Entry, clock: Time?) -> Fault? {
  if entry.until is some(until) and until <= entry.at { return :backward }
  if entry.has_am_or_pm or fits_by_24_hours(entry.at, try clock) { none } else { :no_half }
}

// Without its PM, 2:05 reads as less than an hour past midnight, and 2:05:00 as half a day away.
fn fits_by_24_hours(at: Time, clock: Time) -> Bool {
  apart = (at - clock).floor_mod(24 * hour)
  at % (24 * hour) >= hour and min(apart, 24 * hour - apart) < 6 * hour
}

// "ana" and "Ana" are one person, who keeps the spelling that comes first.
fn unify_names(edit entries: List<Entry>) {
  claim are_spelled_alike(entries) and entries.size == old entries.size
  claim every i, was in old entries {
    entries[i] == Entry { ..was, person: entries[i].person }
      and unicode.name_key(entries[i].person) == unicode.name_key(was.person)
  }

  var spellings = Map<Text, Text>()
  for done, edit entry in entries {
    invariant every folded, spelling in spellings { unicode.name_key(spelling) == folded }
    invariant every i, was in old entries {
      if i < done {
        entries[i] == Entry { ..was, person: entries[i].person }
          and spellings.get(unicode.name_key(was.person)) == entries[i].person
      } else {
        entries[i] == was
      }
    }

    entry.person = spellings.get_or_insert(unicode.name_key(entry.person), entry.person)
  }
}

// In a log that has evening times, the small hours belong to the next day.
fn carry_past_midnight(edit entries: List<Entry>) {
  spec has_evening = any entry in old entries { entry.at >= 18 * hour }
  claim entries.size == old entries.size
  claim every i, was in old entries {
    entries[i]
      == if has_evening {
        Entry { ..was, at: after_evening(was.at), until: was.until.map(after_evening) }
      } else {
        was
      }
  }

  if not entries.any(entry => entry.at >= 18 * hour) { return }
  for edit entry in entries {
    entry.at = after_evening(entry.at)
    entry.until = entry.until.map(after_evening)
  }
}

fn after_evening(at: Time) -> Time {
  if at < 6 * hour { at + 24 * hour } else { at }
}
