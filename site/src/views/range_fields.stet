// The times at which a layout begins and ends, as fields.
import ../rules/span { Span, Time }
import ../rules/timecode
import ../rules/track { Clip }
import ../state/cuts
import ../state/playback
import ../state/store

pub view RangeFields(clip: Clip) {
  <div class="range">
    <CutField
      label="From"
      at={clip.span.from}
      left={playback.previous_clip}
      right={copy clip}
      on.move={playback.show(Span { ..clip.span, from: value })}
    />
    <CutField
      label="To"
      at={clip.span.to}
      left={copy clip}
      right={playback.next_clip}
      on.move={playback.show(Span { ..clip.span, to: value })}
    />
  </div>
}

// A press on the timeline selects another layout before the field loses the focus, so what's typed
// is kept with the cut that it was typed for.
type Draft { text: Text, left: Clip, right: Clip }

// The two ends of the track have a layout on only one side, and can't be moved.
view CutField(label: Str, at: Time, left: Clip?, right: Clip?, on.move: Time) {
  var text = timecode.show(at)
  var draft: Draft? = none
  var refusal: Text? = none

  task start_over {
    restart on at, store.demo

    @text = timecode.show(at)
    @refusal = none
  }

  // The two layouts that a time was typed for may be gone once the demo has changed.
  task drop_when_outdated {
    restart on store.demo

    @draft = none
  }

  fn apply() {
    Draft { text: typed, left: before, right: after } = @draft.take() else return
    if timecode.parse(typed) is some(to) and cuts.move(before, after, to) {
      @refusal = none
      if left == before { on.move(to) }
    } else {
      @refusal =
        "Give a time between {timecode.show(before.span.from)} and {timecode.show(after.span.to)}."
    }
  }

  <label>
    {label}
    <input
      value={edit @text}
      disabled={left is none or right is none}
      aria-invalid={@refusal is not none}
      on.focus={playback.pause()}
      on.input={@draft = Draft { text: value, left: left else return, right: right else return }}
      on.keydown.enter={apply()}
      on.blur={apply()}
    />
  </label>
  if @refusal is some(message) { <p class="danger" role="alert">{message}</p> }
}
