// All the demos and how far along each one is, with ways to add more.
import fields
import icons { Icon }
import uploads
import extra/data_table
import widgets/dialog
import widgets/toasts
import ../rules/library { Demo }
import ../rules/production { Production }
import ../rules/span { Time }
import ../rules/timecode
import ../state/store
import ./controls { IconButton }

// A browser has about 5 MB for all the demos, and anything this large is probably the video.
const max_log_bytes = 1_000_000

data Row {
  id: Int,
  title: Text,
  is_done: Bool,
  length: Time,
  people: Size,
  layouts: Size,
  pins: Size,
  problems: Size,
}

Row is fields.Fields

fn row_for(demo: Demo) -> Row {
  Production { recorded, problems, video } = production.of(demo)
  Row {
    id: demo.id,
    title: demo.name(),
    is_done: demo.is_done,
    length: video.kept.length(),
    people: recorded.people.size,
    layouts: demo.overrides.pieces_of(video.recorded_clips()).size,
    pins: demo.overrides.pins.list.size,
    problems: problems.size + video.clips.count(clip => clip.has_empty_seat(video.call)),
  }
}

action add_files(files: List<File>) {
  queue if running

  for file in files {
    name = Files.name(file)
    if Files.size(file) <= max_log_bytes and await Files.read_text(file) is some(text) {
      (stem, extension) = name.cut_last('.')
      _ = store.add(if extension is none { name } else { stem }, text)
    } else {
      toasts.show("{name} wasn’t added. A log has to be text, of up to 1 MB.", kind: :error)
    }
  }
}

pub view DemoList(on.close) {
  fn open(id: Int) {
    store.open(id)
    on.close()
  }

  fn start_new() {
    open(store.add("", ""))
    Window.focus("log")
  }

  <dialog.Dialog class="large" aria-label="All demos" on.close={on.close()}>
    <header>
      <h2>"Demos"</h2>
      <IconButton icon={icons.x} label="Close" on.click={on.close()}/>
    </header>
    <Table on.open={open(value)}/>
    <uploads.DropZone class="adding" on.files={add_files(value)}>
      <button class="primary" on.click={start_new()}><Icon name={icons.plus}/>"New demo"</button>
      <uploads.FileButton accept=".txt,.log,.csv,.tsv,text/*" on.files={add_files(value)}>
        "Add log files"
      </uploads.FileButton>
      <span class="muted">"or drop them here. Each file becomes a demo."</span>
    </uploads.DropZone>
  </dialog.Dialog>
}

action delete(id: Int) {
  overlap if running

  demo = store.remove(id) else return
  if await toasts.show_with_button("Deleted {demo.name()}.", "Bring it back") {
    store.put_back(demo)
  }
}

view Table(on.open: Int) {
  live rows = store.demos.map(row_for)
  live columns = [
    data_table.column("title", "Demo", width: 230),
    data_table.column("is_done", "Status", width: 95),
    data_table.column("length", "Finished length", width: 140),
    data_table.column("people", "People", width: 90),
    data_table.column("layouts", "Layouts", width: 95),
    data_table.column("pins", "Pinned", width: 90),
    data_table.column("problems", "Problems", width: 105),
    data_table.column("delete", "Delete", width: 65, has_data: false),
  ]
  live table = data_table.table(@rows, row => "{row.id}", @columns, is_paged: false)

  <data_table.Table table={@table} label="Demos" style.max-height="55dvh">
    view cell(row, field) {
      match field {
        "title" => <button class="link" on.click={on.open(row.id)}>{row.title}</button>
        "is_done" => <span class="status" class.success={row.is_done}>
          if row.is_done { "Done" } else { "To do" }
        </span>
        "length" => "{timecode.show(row.length)}"
        "problems" => <span class.warning={row.problems > 0}>{row.problems}</span>
        "delete" => <IconButton
          icon={icons.trash_2}
          label="Delete {row.title}"
          disabled={@rows.size == 1}
          on.click={delete(row.id)}
        />
        else => "{@table.cell_text(row, field)}"
      }
    }
  </data_table.Table>
}
