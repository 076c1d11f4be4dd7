// Keyboard shortcuts.
import widgets/shortcuts { Command }
import ../rules/span { second }
import ./cuts
import ./editor
import ./edits
import ./playback
import ./store
import ./trimming

pub table Action | keys: Str     | label: Str {
  play           | "space"       | "Play or pause"
  back           | "left"        | "Back a second"
  forward        | "right"       | "Forward a second"
  nudge_back     | "shift+left"  | "Back a tenth"
  nudge_forward  | "shift+right" | "Forward a tenth"
  previous       | ","           | "Previous layout"
  next           | "."           | "Next layout"
  start          | "home"        | "Go to the start"
  end            | "end"         | "Go to the end"
  split          | "s"           | "Split"
  join           | "j"           | "Join"
  pin            | "p"           | "Pin or unpin"
  trim           | "t"           | "Trim this layout"
  trim_before    | "i"           | "Trim all before the playhead"
  trim_after     | "o"           | "Trim all after the playhead"
  restore        | "r"           | "Restore this trim"
  undo           | "mod+z"       | "Undo"
  redo           | "mod+shift+z" | "Redo"
}

pub live commands = Action.all.map(it => Command { id: it, label: it.label, keys: it.keys })

var listener = shortcuts.Listener()
var was_focused_by_pointer = false

pub fn notice_pointer() { @was_focused_by_pointer = true }

pub fn press(event: KeyEvent) {
  if event.key == "Tab" { @was_focused_by_pointer = false }
  if cuts.is_dragging {
    if event.key == "Escape" { cuts.cancel() }
  } else if not is_for_focused_control(event.key)
      and @listener.press(event, @commands) is some(chosen) {
    run(chosen)
  }
}

// Undo or Redo, for a field that deals with those itself. The browser then doesn't act on the key.
pub fn history_action(event: KeyEvent) -> Action? {
  @listener.press(
    KeyEvent { ..event, in_text_field: false },
    @commands.filter(it => it.id is :undo | :redo),
  )
}

// Someone who has tabbed to a button expects Space to press it. Someone who has just clicked it
// expects Space to play.
fn is_for_focused_control(key: Str) -> Bool {
  match key {
    " " => has_focus(".shown button")
      or (not @was_focused_by_pointer and has_focus("button, input"))
    "ArrowLeft" | "ArrowRight" | "Home" | "End" =>
      has_focus("[type=range], [role=separator], .shown button")
    else => false
  }
}

fn has_focus(selector: Str) -> Bool {
  Window.find(selector, "id").any(((_, is_focused)) => is_focused)
}

pub fn run(chosen: Action) {
  match chosen {
    :play => playback.toggle()
    :back => playback.seek(playback.playhead - second)
    :forward => playback.seek(playback.playhead + second)
    :nudge_back => playback.seek(playback.playhead - second / 10)
    :nudge_forward => playback.seek(playback.playhead + second / 10)
    :previous => playback.go_to_previous_clip()
    :next => playback.go_to_next_clip()
    :start => playback.seek(0)
    :end => playback.seek(editor.length)
    :split => edits.split()
    :join => edits.join()
    :pin => edits.toggle_pin()
    :trim => trimming.trim_layout()
    :trim_before => trimming.trim_before()
    :trim_after => trimming.trim_after()
    :restore => trimming.restore()
    :undo => store.undo()
    :redo => store.redo()
  }
}
