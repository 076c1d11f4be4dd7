import widgets/tooltips
import ./views/stage { Stage }
import ./views/transport { Transport }

view Page() {
  <main class="app dark">
    <Stage/>
    <Transport/>
    <tooltips.Tooltips/>
  </main>
}
