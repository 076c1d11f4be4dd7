// The demos that an organizer is working on. This is what the browser saves.
import json { Json }
import ./guests { Guests }
import ./overrides { Overrides }
import ./pace { Pace }
import ./trims { Trims }

pub data Demo {
  key id: Int,
  title: Text,
  log: Text = "",
  pace: Pace = Pace {},
  overrides: Overrides = Overrides(),
  trims: Trims = Trims(),
  guests: Guests = Guests(),
  is_done: Bool = false,
}

pub fn Demo.name(self) -> Text {
  if @title.is_blank() { "Demo {@id}" } else { @title.trim() }
}

// A new value for any part of a demo but its overrides.
pub type Detail =
  | title(Text)
  | log(Text)
  | pace(Pace)
  | trims(Trims)
  | guest(person: Text, is_guest: Bool)
  | is_done(Bool)

// The demos are in the order of their ids.
pub type Library { pub readonly demos: List<Demo>, next_id: Int } where demos.size > 0
pub Library is Json

pub fn Library.new(title: Str, log: Str) -> Library {
  Library { demos: [Demo { id: 1, title, log }], next_id: 2 }
}

// The demo may have been deleted, perhaps in another tab, and then the first stands in for it.
pub fn Library.get_or_first(self, id: Int) -> Demo {
  @demos.first_where(demo => demo.id == id) else @demos[0]
}

pub fn Library.set(edit self, id: Int, detail: Detail) {
  claim keeps_others(old @demos, @demos, id)

  // Changing the log, a slider, the trims or the guests leaves the saved pins and splits alone.
  claim every i, demo in old @demos { @demos[i].overrides == demo.overrides }
  claim every i, demo in old @demos { detail is :trims(_) or @demos[i].trims == demo.trims }
  claim every i, demo in old @demos { detail is :guest(_, _) or @demos[i].guests == demo.guests }

  index = @demos.find_where(demo => demo.id == id) else return
  match detail {
    :title(title) => @demos[index].title = title
    :log(log) => @demos[index].log = log
    :pace(pace) => @demos[index].pace = pace
    :trims(trims) => @demos[index].trims = trims
    :guest(person, is_guest) => @demos[index].guests.set(person, is_guest)
    :is_done(is_done) => @demos[index].is_done = is_done
  }
}

pub fn Library.change_overrides(edit self, id: Int, change: pure fn(edit Overrides)) {
  claim keeps_others(old @demos, @demos, id)
  claim every i, demo in old @demos {
    @demos[i].trims == demo.trims and @demos[i].guests == demo.guests
  }

  index = @demos.find_where(demo => demo.id == id) else return
  change(edit @demos[index].overrides)
}

spec fn keeps_others(before: [Demo], after: [Demo], id: Int) -> Bool {
  after.size == before.size and every i, demo in before { demo.id == id or after[i] == demo }
}

// Returns the new demo's id.
pub fn Library.add(edit self, title: Str, log: Str) -> Int {
  @demos.push(Demo { id: @next_id, title, log })
  @next_id += 1
  @next_id - 1
}

// The last demo stays, so that there's always one to show.
pub fn Library.remove(edit self, id: Int) -> Demo? {
  if @demos.size == 1 { return none }
  @demos.remove(try @demos.find_where(demo => demo.id == id))
}

// Does nothing if Undo has brought the demo back already.
pub fn Library.put_back(edit self, demo: Demo) {
  if @demos.any(other => other.id == demo.id) { return }
  @demos.insert(@demos.count(other => other.id < demo.id), demo)
  @next_id = max(@next_id, demo.id + 1)
}
