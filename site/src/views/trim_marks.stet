// The trims on the timeline.
import ../rules/span { Span }
import ../rules/timecode { show_span }
import ../state/cuts
import ../state/editor
import ../state/playback
import ../state/trimming { End }
import ./scale { Bar }

// It covers every lane, and lets the pointer through to them.
pub view Shading() {
  <ul class="trims" aria-label="Trims">
    for trim in editor.trims.list key trim.from {
      shown = Span.between(trim.from, min(trim.to, editor.length)) else continue
      <Bar
        span={shown}
        class="trim"
        aria-current={playback.trim == trim}
        aria-label="Trimmed {show_span(trim)}"
      >
        <span>"Trimmed"</span>
      </Bar>
    }
  </ul>
}

// These go in the row of layouts, beside the handles of the cuts.
pub view Handles() {
  for index, trim in editor.trims.list key index {
    if trim.from >= editor.length { continue }
    for is_start in [true, false] {
      end = End { trim, is_start }
      <div
        class="handle"
        class.first={is_start}
        style.left="{scale.percent(min(end.at(), editor.length))}%"
        on.pointerdown={if event.button == 0 { cuts.grab(:trim(end)) }}
      ></div>
    }
  }
}
