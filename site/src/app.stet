import extra/panes { Pane, Panes }
import widgets/toasts
import widgets/tooltips
import ./state/keys
import ./state/store
import ./views/inspector { Inspector }
import ./views/log_pane { LogPane }
import ./views/stage { Stage }
import ./views/timeline { Timeline }
import ./views/top_bar { TopBar }
import ./views/transport { Transport }

const columns = [
  Pane { label: "Log pane", size: 290, least: 200, collapses: true },
  Pane { label: "Preview pane", least: 380 },
  Pane { label: "Layout pane", size: 330, least: 250 },
]

view Page() {
  <div class="app dark" on.keydown={keys.press(event)} on.pointerdown={keys.notice_pointer()}>
    <TopBar/>
    <main>
      <div class="workspace">
        <Panes panes={columns}>
          view pane(index) {
            match index {
              0 => <LogPane key={store.demo.id}/>
              1 => <Preview/>
              else => <Inspector/>
            }
          }
        </Panes>
      </div>
      <Timeline/>
    </main>
    <toasts.ToastList/>
    <tooltips.Tooltips/>
  </div>
}

view Preview() {
  <div class="preview"><Stage/><Transport/></div>
}
