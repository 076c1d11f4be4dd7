// The bar along the top: which demo is open, and what can be done with it as a whole.
import icons { Icon }
import widgets/menus
import widgets/shortcuts
import ../state/keys
import ../state/store
import ./controls { IconButton }
import ./demo_list { DemoList }
import ./export_dialog { ExportDialog }

pub view TopBar() {
  var is_exporting = false

  <header>
    <h1><Icon name={icons.layout_panel_left}/><span>"Team Demo Layout Editor"</span></h1>
    <Switcher/>
    <div class="actions">
      <menus.Popover
        class="icon ghost wide-only"
        aria-label="Shortcuts"
        data-tip="Shortcuts"
        popup_label="Shortcuts"
      >
        view label() { <Icon name={icons.keyboard}/> }
        <shortcuts.Sheet commands={keys.commands}/>
      </menus.Popover>
      <IconButton
        icon={icons.undo_2}
        label="Undo"
        disabled={not store.can_undo}
        on.click={store.undo()}
      />
      <IconButton
        icon={icons.redo_2}
        label="Redo"
        disabled={not store.can_redo}
        on.click={store.redo()}
      />
      <button class="primary" on.click={@is_exporting = true}>
        <Icon name={icons.download}/>"Export"
      </button>
    </div>
  </header>
  if @is_exporting { <ExportDialog on.close={@is_exporting = false}/> }
}

view Switcher() {
  var shows_list = false
  live previous = store.demos.last_where(it => it.id < store.demo.id)?.id
  live next = store.demos.first_where(it => it.id > store.demo.id)?.id

  <div class="switcher">
    <button aria-label="Demos" on.click={@shows_list = true}>
      <Icon name={icons.list_video}/>"Demos"
      <small>"{store.demos.count(it => it.is_done)} of {store.demos.size} done"</small>
    </button>
    <div class="title">
      <IconButton
        icon={icons.chevron_left}
        label="Previous demo"
        disabled={@previous is none}
        on.click={store.open(@previous else return)}
      />
      <input
        aria-label="Title"
        key={store.demo.id}
        placeholder={store.demo.name()}
        value={store.demo.title}
        on.input={store.set(:title(value))}
      />
      <IconButton
        icon={icons.chevron_right}
        label="Next demo"
        disabled={@next is none}
        on.click={store.open(@next else return)}
      />
    </div>
    <label>
      <input type="checkbox" checked={store.demo.is_done} on.change={store.set(:is_done(checked))}/>
      "Done"
    </label>
  </div>
  if @shows_list { <DemoList on.close={@shows_list = false}/> }
}
