// The row of the timeline that has the layouts, with a handle on each cut between them.
import icons { Icon }
import ../rules/timecode { show_span }
import ../state/cuts
import ../state/editor
import ../state/playback
import ./scale { Bar }
import ./thumbnail { Thumbnail }

pub view Clips() {
  <ol aria-label="Layouts">
    for clip in editor.clips key clip.span.from {
      <Bar
        span={clip.span}
        class="clip"
        class.pinned={clip.origin is :pinned}
        class.borrowed={clip.origin is :borrowed(_)}
        aria-current={clip.span == playback.clip?.span}
        aria-label="{show_span(clip.span)} {clip.layout.name()}: {clip.layout.cast()}"
      >
        <div>
          <Thumbnail layout={clip.layout}/>
          <span>{clip.layout.name()}</span>
          if clip.has_empty_seat(editor.call) {
            <i class="has-gap" role="img" aria-label="Has an empty tile">
              <Icon name={icons.triangle_alert}/>
            </i>
          } else if clip.origin is :pinned {
            <i role="img" aria-label="Pinned"><Icon name={icons.pin}/></i>
          }
        </div>
      </Bar>
    }
  </ol>
  for index in 1..editor.clips.size {
    (left, right) = (editor.clips[index - 1], editor.clips[index])
    if left.span.to != right.span.from { continue }
    <div
      class="cut"
      class.selected={left == playback.clip or right == playback.clip}
      style.left="{scale.percent(right.span.from)}%"
      on.pointerdown={if event.button == 0 { cuts.grab(:cut(left, right)) }}
    ></div>
  }
}
