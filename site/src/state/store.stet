// The saved demos, which of them is open, and the history for Undo.
import storage
import extra/undo { History }
import ../rules/library { Demo, Detail, Library }
import ../rules/overrides { Overrides }

const tidewatch: Str = embed "../samples/tidewatch.txt"
const pantry_pal: Str = embed "../samples/pantry_pal.txt"

// Changes of one of these kinds that come close together are one step for Undo.
type Burst = log | title | pace

table burst_of(detail: Detail) -> Burst? {
  :log(_)      => :log
  :title(_)    => :title
  :pace(_)     => :pace
  :trims(_)    => none
  :guest(_, _) => none
  :is_done(_)  => none
}

live saved = storage.slot("demos", examples(), area: :unsent, on.outside_change: forget_history())

live open_id = storage.slot("open-demo", 1, area: :session)
var history = History<Library>.new(max_steps: 200)
var burst: Burst? = none

pub live demos = @saved.value.demos
pub live demo = @saved.value.get_or_first(@open_id.value)
pub live is_unreadable = @saved.is_unreadable
pub live can_undo = @history.can_undo()
pub live can_redo = @history.can_redo()

fn examples() -> Library {
  var library = Library("Tidewatch (example)", tidewatch)
  _ = library.add("Pantry Pal (example)", pantry_pal)
  library
}

pub fn open(id: Int) {
  @open_id.set(id)
  @burst = none
}

pub fn add(title: Str, log: Str) -> Int {
  // A text field has only line feeds, and the log should be the same as what its field shows.
  change(library => library.add(title, log.replace("\r\n", "\n").replace("\r", "\n")))
}

pub fn remove(id: Int) -> Demo? { change(library => library.remove(id)) }

pub fn put_back(removed: Demo) { change(library => library.put_back(removed)) }

pub fn set(detail: Detail) {
  id = @demo.id
  change(library => library.set(id, detail), part_of: burst_of(detail))
}

pub fn change_overrides(make_change: pure fn(edit Overrides)) {
  id = @demo.id
  change(library => library.change_overrides(id, make_change))
}

fn change<R: Owned>(make_change: pure fn(edit Library) -> R, part_of: Burst? = none) -> R {
  before = copy @saved.value
  outcome = @saved.change(library => make_change(edit library))
  if @saved.value == before { return outcome }
  if part_of is none or part_of != @burst { @history.record(before) }
  continue_burst(part_of)
  outcome
}

action continue_burst(kind: Burst?) {
  restart if running

  @burst = kind
  await sleep(1s)
  @burst = none
}

pub fn undo() {
  var library = copy @saved.value
  if @history.undo(edit library) { restore(library) }
}

pub fn redo() {
  var library = copy @saved.value
  if @history.redo(edit library) { restore(library) }
}

// The demo that's affected is opened, so that nothing changes out of sight.
fn restore(library: Library) {
  open(library.demos.first_where(it => not @demos.has(it))?.id else @demo.id)
  @saved.set(library)
}

// Undo would otherwise erase what another tab has just done.
fn forget_history() {
  @history.clear()
  @burst = none
}
