// The buttons that play, split and pin the track, and its clock.
import icons { Icon }
import ../rules/timecode
import ../state/editor
import ../state/edits
import ../state/playback
import ../state/trimming
import ./controls { IconButton }

pub view Transport() {
  <div class="transport">
    <IconButton
      icon={icons.skip_back}
      label="Previous layout"
      on.click={playback.go_to_previous_clip()}
    />
    <button
      class="icon play"
      aria-label={if playback.is_playing { "Pause" } else { "Play" }}
      disabled={editor.video.kept.length() == 0}
      on.click={playback.toggle()}
    >
      <Icon name={if playback.is_playing { icons.pause } else { icons.play }}/>
    </button>
    <IconButton
      icon={icons.skip_forward}
      label="Next layout"
      on.click={playback.go_to_next_clip()}
    />
    <p class="clock">
      <b>{timecode.show_tenths(playback.playhead)}</b>
      " / {timecode.show_tenths(editor.length)}"
    </p>
    <p class="finished">"Finished length " <b>{timecode.show(editor.video.kept.length())}</b></p>
    <select aria-label="Speed" value={playback.speed} on.change={playback.set_speed(value)}>
      for speed in playback.speeds { <option value={speed}>"{speed}×"</option> }
    </select>
    <div class="tools"><TrimButtons/><Edits/></div>
  </div>
  if editor.length > 0 and editor.video.kept.length() == 0 {
    <p class="alert warning" role="alert">
      "Nothing is left of this demo, because all of it is trimmed."
    </p>
  }
}

view Edits() {
  <div class="edits">
    <button
      disabled={not edits.can_split}
      data-tip="Split this layout at the playhead"
      data-tip-keys="S"
      on.click={edits.split()}
    >
      <Icon name={icons.scissors}/>"Split"
    </button>
    <button
      disabled={not edits.can_join}
      data-tip="Remove the split before this layout"
      data-tip-keys="J"
      on.click={edits.join()}
    >
      <Icon name={icons.fold_horizontal}/>"Join"
    </button>
    <button
      class.pinned={edits.is_pinned}
      disabled={playback.clip is none}
      data-tip="A pinned layout stays as it is when the track is rebuilt"
      data-tip-keys="P"
      on.click={edits.toggle_pin()}
    >
      <Icon name={icons.pin}/>
      if edits.is_pinned { "Unpin" } else { "Pin" }
    </button>
  </div>
}

view TrimButtons() {
  <div class="edits">
    <button
      disabled={editor.length == 0}
      data-tip="Leave out everything before the playhead"
      data-tip-keys="I"
      on.click={trimming.trim_before()}
    >
      "Trim before"
    </button>
    <button
      disabled={playback.clip is none}
      data-tip="Leave out the layout under the playhead"
      data-tip-keys="T"
      on.click={trimming.trim_layout()}
    >
      "Trim layout"
    </button>
    <button
      disabled={editor.length == 0}
      data-tip="Leave out everything after the playhead"
      data-tip-keys="O"
      on.click={trimming.trim_after()}
    >
      "Trim after"
    </button>
  </div>
}
