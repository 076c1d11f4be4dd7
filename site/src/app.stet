import widgets/tooltips
import ./views/stage { Stage }
import ./views/timeline { Timeline }
import ./views/transport { Transport }

view Page() {
  <main class="app dark">
    <Stage/>
    <Transport/>
    <Timeline/>
    <tooltips.Tooltips/>
  </main>
}
