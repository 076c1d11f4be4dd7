// The saved demos, which of them is open, and the history for Undo.
import storage
import extra/undo { History }
import ../rules/library { Demo, Library }

const example_log: Str = embed "../samples/tidewatch.txt"

// Changes of one of these kinds that come close together are one step for Undo.
pub type Burst = log | title | pace

live saved = storage.slot(
  "demos",
  Library("Tidewatch (example)", example_log),
  area: :unsent,
  on.outside_change: forget_history(),
)

live open_id = storage.slot("open-demo", 1, area: :session)
var history = History<Library>.new(max_steps: 200)
var burst: Burst? = none

pub live demo = @saved.value.get_or_first(@open_id.value)
pub live can_undo = @history.can_undo()
pub live can_redo = @history.can_redo()

pub fn change_demo(make_change: pure fn(edit Demo), part_of: Burst? = none) {
  id = @demo.id
  change(library => library.update(id, make_change), part_of: part_of)
}

fn change(make_change: pure fn(edit Library), part_of: Burst? = none) {
  before = copy @saved.value
  @saved.change(library => make_change(edit library))
  if @saved.value == before { return }
  if part_of is none or part_of != @burst { @history.record(before) }
  continue_burst(part_of)
}

action continue_burst(kind: Burst?) {
  restart if running

  @burst = kind
  await sleep(1s)
  @burst = none
}

pub fn undo() {
  var library = copy @saved.value
  if @history.undo(edit library) { restore(library) }
}

pub fn redo() {
  var library = copy @saved.value
  if @history.redo(edit library) { restore(library) }
}

fn restore(library: Library) {
  @burst = none
  @saved.set(library)
}

// Undo would otherwise erase what another tab has just done.
fn forget_history() {
  @history.clear()
  @burst = none
}
