// The row of the timeline that has the layouts.
import icons { Icon }
import ../rules/timecode { show_span }
import ../state/editor
import ../state/playback
import ./scale { Bar }
import ./thumbnail { Thumbnail }

pub view Clips() {
  <ol aria-label="Layouts">
    for clip in editor.clips key clip.span.from {
      <Bar
        span={clip.span}
        class="clip"
        class.pinned={clip.origin is :pinned}
        class.borrowed={clip.origin is :borrowed}
        aria-current={clip.span == playback.clip?.span}
        aria-label="{show_span(clip.span)} {clip.layout.name()}: {clip.layout.cast()}"
      >
        <div>
          <Thumbnail layout={clip.layout}/>
          <span>{clip.layout.name()}</span>
          if not clip.absent(editor.call).is_empty() {
            <i class="has-gap" role="img" aria-label="Has an empty tile">
              <Icon name={icons.triangle_alert}/>
            </i>
          } else if clip.origin is :pinned {
            <i role="img" aria-label="Pinned"><Icon name={icons.pin}/></i>
          }
        </div>
      </Bar>
    }
  </ol>
}
