// A call can log a new connection, or a new share, just before it drops the old one. This puts the
// two lines the right way round, so that the end is the old one's.
import ./log_line { Entry, Verb }
import ./span { Time, max_time }

// The entries are in order of time, and stay so.
pub fn put_ends_first(edit entries: List<Entry>) {
  claim only_ties_differ(entries, old entries)

  var people = Map<Text, Standing>()
  for index in 0..entries.size {
    edit standing = people.get_or_insert(entries[index].person, Standing {})
    if standing.is_already_doing(entries[index]) and end_at_once(entries, index) is some(end) {
      move_back(edit entries, end, index)
    }

    standing.follow(entries[index])
  }
}

spec fn only_ties_differ(entries: [Entry], before: [Entry]) -> Bool {
  is_permutation(entries, before) and every i, was in before { entries[i].at == was.at }
}

fn move_back(edit entries: List<Entry>, from: Size, to: Size) {
  proved require from < entries.size and every i in to..=from { entries[i].at == entries[from].at }
  claim only_ties_differ(entries, old entries)

  for at in reverse to..from { entries.swap(at, at + 1) }
}

// Where a later line with the same time ends what's begun at `index`.
fn end_at_once(entries: [Entry], index: Size) -> Size? {
  claim if result is some(end) {
    end < entries.size and every i in index..=end { entries[i].at == entries[end].at }
  }

  start = entries[index]
  for later in index + 1..entries.size {
    next = entries[later]
    if next.at != start.at { break }
    if next.person == start.person and next.verb == end_of(start.verb) { return later }
  }

  none
}

table end_of(start: Verb) -> Verb? {
  :joins  => :leaves
  :shares => :stops_sharing
  else    => none
}

// What the lines so far say of one person.
data Standing {
  stays_until: Time = 0,
  shares_until: Time = 0,     // The end of their shares that have a range.
  open_share: Time? = none,   // The start of their latest share that has none.
  dropped_by: Entry? = none,  // The leave that ended such a share.
}

fn Standing.is_already_doing(self, entry: Entry) -> Bool {
  // A leave may have been moved ahead of a line that was written while its share was still on.
  was_sharing = @dropped_by is some(leave) and leave.at == entry.at and entry.line < leave.line
  is_sharing = @open_share is not none or entry.at < @shares_until or was_sharing
  entry.at < @stays_until and (entry.verb is :joins or (entry.verb is :shares and is_sharing))
}

fn Standing.follow(edit self, entry: Entry) {
  match entry.verb {
    :joins => {
      // A share with no range doesn't last through a time when its person is away.
      if @stays_until < entry.at and @open_share != entry.at { @open_share = none }
      @stays_until = max(@stays_until, entry.until else max_time)
    }
    :shares => match entry.until {
      some(until) => @shares_until = max(@shares_until, until)
      none => @open_share = entry.at
    }
    :leaves => {
      if @open_share.take() is not none { @dropped_by = entry }
      @stays_until = 0
    }
    :stops_sharing => self = Standing { stays_until: @stays_until }
    :speaks | :stops_speaking | :recording_starts | :recording_ends => {}
  }
}
