import extra/panes { Pane, Panes }
import widgets/toasts
import widgets/tooltips
import ./state/cuts
import ./state/edits
import ./state/keys
import ./state/store
import ./views/inspector { Inspector }
import ./views/log_pane { LogPane }
import ./views/stage { Stage }
import ./views/timeline { Timeline }
import ./views/top_bar { TopBar }
import ./views/transport { Transport }

// Only an organizer's own edits change a demo's pins and splits.
claim never uses store.change_overrides except [
  edits.pin,
  edits.toggle_pin,
  edits.split,
  edits.join,
  edits.clear_all,
  cuts.move,
]

const columns = [
  Pane { label: "Log pane", size: 290, least: 200, collapses: true },
  Pane { label: "Preview pane", least: 380 },
  Pane { label: "Layout pane", size: 330, least: 250 },
]

// The panes need this much room. In a narrower window, the parts are stacked.
const wide = "(min-width: 900px)"

var is_wide = Window.matches_media(wide)

task follow_window {
  loop {
    await Window.wait_for(["resize"])
    @is_wide = Window.matches_media(wide)
  }
}

view Page() {
  <div class="app dark" on.keydown={keys.press(event)} on.pointerdown={keys.notice_pointer()}>
    <TopBar/>
    if store.is_unreadable {
      <p class="alert danger" role="alert">"Your saved demos couldn’t be read."</p>
    }
    <main>
      if @is_wide {
        <Workspace/>
        <Timeline/>
      } else {
        <Preview/>
        <Timeline/>
        <Inspector/>
        <div class="stacked-log"><LogPane key={store.demo.id}/></div>
      }
    </main>
    <toasts.ToastList/>
    <tooltips.Tooltips/>
  </div>
}

view Workspace() {
  <div class="workspace">
    <Panes panes={columns}>
      view pane(index) {
        match index {
          0 => <LogPane key={store.demo.id}/>
          1 => <Preview/>
          else => <Inspector/>
        }
      }
    </Panes>
  </div>
}

view Preview() {
  <div class="preview"><Stage/><Transport/></div>
}
