// The demos that an organizer is working on. This is what the browser saves.
import json { Json }
import ./overrides { Overrides }
import ./pace { Pace }

pub data Demo {
  key id: Int,
  title: Text,
  log: Text = "",
  pace: Pace = Pace {},
  overrides: Overrides = Overrides(),
}

pub type Library { pub readonly demos: List<Demo>, next_id: Int } where demos.size > 0
pub Library is Json

pub fn Library.new(title: Str, log: Str) -> Library {
  Library { demos: [Demo { id: 1, title, log }], next_id: 2 }
}

// The demo may have been deleted, perhaps in another tab, and then the first stands in for it.
pub fn Library.get_or_first(self, id: Int) -> Demo {
  @demos.first_where(demo => demo.id == id) else @demos[0]
}

pub fn Library.update(edit self, id: Int, change: pure fn(edit Demo)) {
  index = @demos.find_where(demo => demo.id == id) else return
  change(edit @demos[index])
}
