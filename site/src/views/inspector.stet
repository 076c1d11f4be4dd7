// Explains the layout at the playhead, and offers others in its place.
import ../rules/casting
import ../rules/explanations
import ../rules/layout { Layout, Shape }
import ../rules/seating
import ../rules/timecode
import ../rules/track { Clip, Origin }
import ../state/editor
import ../state/edits
import ../state/playback
import ../state/trimming
import ./range_fields { RangeFields }
import ./thumbnail { Thumbnail }
import ./tile_list { TileList }

pub view Inspector() {
  // Playing stops at a press, or the layout could change before the button is let go.
  <section class="inspector" aria-label="This layout" on.pointerdown={playback.pause()}>
    if playback.clip is some(clip) {
      <header>
        <h2>{clip.layout.name()}</h2>
        <span class="badge" class.warning={edits.is_pinned}>{badge(clip.origin)}</span>
        <span class="length">{timecode.show_seconds(clip.span.length())}</span>
      </header>
      if playback.whole_clip is some(whole) {
        <p class="why">{explanations.of(whole, editor.video.call)}</p>
      }
    } else if playback.trim is some(trim) {
      <header>
        <h2>"Trim"</h2>
        <span class="length">{timecode.show_seconds(trim.length())}</span>
      </header>
      <p class="why">
        "This is left out of the finished video. Whatever is pinned under it stays."
      </p>
    } else {
      <h2>"No layouts yet"</h2>
      <p class="why">"Once someone joins in the log, you can change their layout here."</p>
    }
    // A layout and a trim share these fields, since one that's removed would lose what was typed.
    if (playback.clip?.span else playback.trim) is some(span) { <RangeFields span={span}/> }
    if playback.clip is some(clip) {
      <h3>"Change it to"</h3>
      <Shapes clip={clip}/>
      <h3>"Tiles"</h3>
      <TileList clip={clip}/>
      for source in clip.absent(editor.call) key source {
        <p class="alert warning">
          "{source.label()} isn’t in the call for all of this range, so that tile is left empty meanwhile."
        </p>
      }
      if clip.layout.seats.has(none) {
        <p class="alert warning">
          "A small seat is left empty, because its person moved up to the large one."
        </p>
      }
    } else if playback.trim is not none {
      <button
        class="restore"
        data-tip="Put this range back in the video"
        data-tip-keys="R"
        on.click={trimming.restore()}
      >
        "Restore"
      </button>
    }
    if edits.has_any and editor.length > 0 {
      <button class="link clear" on.click={edits.clear_all()}>
        "Clear all of this demo’s pins and splits"
      </button>
    }
  </section>
}

table badge(origin: Origin) -> Str {
  :automatic(_) => "Automatic"
  :pinned       => "Pinned"
  :borrowed(_)  => "Beside a pin"
  :vacant       => "Nobody here"
}

view Shapes(clip: Clip) {
  live earlier = editor.clips.filter(it => it.span.to <= clip.span.from).map(it => it.layout)

  <div class="shapes">
    for shape in Shape.all {
      is_current = clip.layout.shape() == shape
      offer: Layout? = if is_current {
        copy clip.layout
      } else {
        casting.fill(shape, editor.call, clip.span).map(it => seating.settle(it, @earlier))
      }
      <button
        class="plain"
        aria-pressed={is_current}
        disabled={offer is none}
        on.click={edits.pin(offer else return)}
      >
        <Thumbnail layout={offer else Layout(:even, [])}/>
        {shape.label}
      </button>
    }
  </div>
}
