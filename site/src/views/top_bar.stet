import icons { Icon }
import ../state/store
import ./controls { IconButton }

pub view TopBar() {
  <header>
    <h1><Icon name={icons.layout_panel_left}/><span>"Team Demo Layout Editor"</span></h1>
    <div class="actions">
      <IconButton
        icon={icons.undo_2}
        label="Undo"
        disabled={not store.can_undo}
        on.click={store.undo()}
      />
      <IconButton
        icon={icons.redo_2}
        label="Redo"
        disabled={not store.can_redo}
        on.click={store.redo()}
      />
    </div>
  </header>
}
