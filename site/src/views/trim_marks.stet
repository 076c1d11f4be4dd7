// The trims on the timeline.
import ../rules/span { Span }
import ../rules/timecode { show_span }
import ../state/editor
import ../state/playback
import ./scale { Bar }

// It covers every lane, and lets the pointer through to them.
pub view Shading() {
  <ul class="trims" aria-label="Trims">
    for trim in editor.trims.list key trim.from {
      shown = Span.between(trim.from, min(trim.to, editor.length)) else continue
      <Bar
        span={shown}
        class="trim"
        aria-current={playback.trim == trim}
        aria-label="Trimmed {show_span(trim)}"
      >
        <span>"Trimmed"</span>
      </Bar>
    }
  </ul>
}
