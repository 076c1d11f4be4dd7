// What a log says about who is there, for claims to judge the reader and the export by. The entries
// are in order of time, and moments are by the log's own clock.
import ./call { Source }
import ./log_line { Entry, Verb }
import ./span { hour, max_time }

// The person has joined and not left since. For a screen, they're also sharing it.
pub spec fn may_appear(entries: [Entry], source: Source, at: Int) -> Bool {
  is_doing(entries, source.person, :joins, at)
    and (source.kind is :face or is_doing(entries, source.person, :shares, at))
}

pub spec fn is_doing(entries: [Entry], person: Text, verb: Verb, at: Int) -> Bool {
  any index, entry in entries {
    entry.person == person and entry.verb == verb and is_going_on(entry, entries[index + 1..], at)
  }
}

// It has begun, and neither its range nor a later line of its person's has ended it. Leaving
// doesn't end speech or a share that has a range, though it doesn't count while they're away.
pub spec fn is_going_on(entry: Entry, later: [Entry], at: Int) -> Bool {
  entry.at <= at < (entry.until else max_time) and every next in later {
    is_ending = (next.verb is :leaves and (entry.verb is :joins or entry.until is none))
      or (next.verb is :stops_speaking and entry.verb is :speaks)
      or (next.verb is :stops_sharing and entry.verb is :shares)
    not (is_ending and next.person == entry.person and next.at <= at)
  }
}

// The moment that's 0:00 in the demo.
pub spec fn start_of(entries: [Entry]) -> Int {
  if entries.first_where(entry => entry.verb is :recording_starts) is some(start) {
    return start.at
  }

  first = entries.first() else return 0
  if first.at >= hour or any entry in entries { entry.has_am_or_pm } { first.at } else { 0 }
}
