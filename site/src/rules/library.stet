// The demos that an organizer is working on. This is what the browser saves.
import json { Json }
import ./overrides { Overrides }
import ./pace { Pace }

pub data Demo {
  key id: Int,
  title: Text,
  log: Text = "",
  pace: Pace = Pace {},
  overrides: Overrides = Overrides(),
  is_done: Bool = false,
}

pub fn Demo.name(self) -> Text {
  if @title.is_blank() { "Demo {@id}" } else { @title.trim() }
}

// The demos are in the order of their ids.
pub type Library { pub readonly demos: List<Demo>, next_id: Int } where demos.size > 0
pub Library is Json

pub fn Library.new(title: Str, log: Str) -> Library {
  Library { demos: [Demo { id: 1, title, log }], next_id: 2 }
}

// The demo may have been deleted, perhaps in another tab, and then the first stands in for it.
pub fn Library.get_or_first(self, id: Int) -> Demo {
  @demos.first_where(demo => demo.id == id) else @demos[0]
}

pub fn Library.update(edit self, id: Int, change: pure fn(edit Demo)) {
  index = @demos.find_where(demo => demo.id == id) else return
  change(edit @demos[index])
}

// Returns the new demo's id.
pub fn Library.add(edit self, title: Str, log: Str) -> Int {
  @demos.push(Demo { id: @next_id, title, log })
  @next_id += 1
  @next_id - 1
}

// The last demo stays, so that there's always one to show.
pub fn Library.remove(edit self, id: Int) -> Demo? {
  if @demos.size == 1 { return none }
  @demos.remove(try @demos.find_where(demo => demo.id == id))
}

// Does nothing if Undo has brought the demo back already.
pub fn Library.put_back(edit self, demo: Demo) {
  if @demos.any(other => other.id == demo.id) { return }
  @demos.insert(@demos.count(other => other.id < demo.id), demo)
  @next_id = max(@next_id, demo.id + 1)
}
