// The row of the timeline that has the layouts.
import ../rules/timecode { show_span }
import ../state/editor
import ../state/playback
import ./scale { Bar }
import ./thumbnail { Thumbnail }

pub view Clips() {
  <ol aria-label="Layouts">
    for clip in editor.clips key clip.span.from {
      <Bar
        span={clip.span}
        class="clip"
        aria-current={clip.span == playback.clip?.span}
        aria-label="{show_span(clip.span)} {clip.layout.name()}: {clip.layout.cast()}"
      >
        <div><Thumbnail layout={clip.layout}/><span>{clip.layout.name()}</span></div>
      </Bar>
    }
  </ol>
}
