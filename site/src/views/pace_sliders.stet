// The settings for how calm the track is. It's rebuilt as they move.
import ../rules/pace { Pace }
import ../rules/span { Time }
import ../rules/timecode { show_seconds }
import ../state/editor
import ../state/store

pub view PaceSliders() {
  <div role="group" aria-label="Pace">
    <Slider
      label="Minimum time"
      length={editor.pace.minimum}
      min="1000"
      max="30000"
      step="500"
      on.slide={set(Pace { ..editor.pace, minimum: value })}
    />
    <Slider
      label="Ignore speech under"
      length={editor.pace.interjection}
      min="0"
      max="10000"
      step="500"
      on.slide={set(Pace { ..editor.pace, interjection: value })}
    />
    <Slider
      label="Glide"
      length={editor.pace.glide}
      min="0"
      max="2000"
      step="100"
      on.slide={set(Pace { ..editor.pace, glide: value })}
    />
  </div>
}

fn set(pace: Pace) { store.set(:pace(pace)) }

view Slider(label: Str, length: Time, on.slide: Time, ...input) {
  <label>
    {label}
    <input
      type="range"
      ...
      aria-label={label}
      aria-valuetext={show_seconds(length)}
      value={length}
      on.input={on.slide(value)}
    />
    <b>{show_seconds(length)}</b>
  </label>
}
