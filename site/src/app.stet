import extra/panes { Pane, Panes }
import widgets/tooltips
import ./state/store
import ./views/log_pane { LogPane }
import ./views/stage { Stage }
import ./views/timeline { Timeline }
import ./views/top_bar { TopBar }
import ./views/transport { Transport }

const columns = [
  Pane { label: "Log pane", size: 290, least: 200, collapses: true },
  Pane { label: "Preview pane", least: 380 },
]

view Page() {
  <div class="app dark">
    <TopBar/>
    <main>
      <div class="workspace">
        <Panes panes={columns}>
          view pane(index) {
            if index == 0 { <LogPane key={store.demo.id}/> } else { <Preview/> }
          }
        </Panes>
      </div>
      <Timeline/>
    </main>
    <tooltips.Tooltips/>
  </div>
}

view Preview() {
  <div class="preview"><Stage/><Transport/></div>
}
