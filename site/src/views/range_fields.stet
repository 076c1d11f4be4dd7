// The times at which the layout or the trim at the playhead begins and ends, as fields.
import ../rules/span { Span, Time }
import ../rules/timecode
import ../rules/track { Clip }
import ../state/cuts { Edge }
import ../state/keys
import ../state/playback
import ../state/store
import ../state/trimming { End }

pub view RangeFields(span: Span) {
  <div class="range">
    <EdgeField
      label="From"
      at={span.from}
      edge={edge_of(playback.trim, playback.previous_clip, playback.clip, is_start: true)}
      on.move={playback.show(Span { ..span, from: value })}
    />
    <EdgeField
      label="To"
      at={span.to}
      edge={edge_of(playback.trim, playback.clip, playback.next_clip, is_start: false)}
      on.move={playback.show(Span { ..span, to: value })}
    />
  </div>
}

fn edge_of(selected: Span?, left: Clip?, right: Clip?, is_start: Bool) -> Edge? {
  if selected is some(trim) { return Edge.trim(End { trim, is_start }) }
  Edge.cut(try left, try right)
}

// A press on the timeline selects another layout before the field loses the focus, so what's typed
// is kept with the edge that it was typed for.
type Draft { text: Text, edge: Edge, is_undone: Bool = false }

view EdgeField(label: Str, at: Time, edge: Edge?, on.move: Time) {
  var text = timecode.show(at)
  var draft: Draft? = none
  var refusal: Text? = none

  task start_over {
    restart on at, store.demo

    @text = timecode.show(at)
    @refusal = none
  }

  // The edge that a time was typed for may be gone once the demo has changed.
  task drop_when_outdated {
    restart on store.demo

    @draft = none
  }

  fn apply() {
    typed = @draft.take() else return
    if typed.is_undone { return }
    time = timecode.parse(typed.text)
    is_selected = edge == typed.edge
    @refusal = match typed.edge {
      :cut(left, right) => if time is some(to) and cuts.move(left, right, to) {
        none
      } else {
        "Give a time between {timecode.show(left.span.from)} and {timecode.show(right.span.to)}."
      }
      :trim(end) => if time is some(to) {
        refused = trimming.move(end, to)
        if refused is some(why) and not is_selected { trimming.explain(why) }
        refused.map(why => Text(why.reason))
      } else {
        "Give a time, such as {timecode.show(end.at())}."
      }
    }

    if is_selected and @refusal is none and time is some(to) { on.move(to) }
  }

  // The browser's own history runs across every field, and would go on from here into the log. A
  // time that was refused hasn't been entered, so that's still only text.
  fn undo_or_redo(chosen: keys.Action) {
    if @draft is none and @refusal is none {
      @text = timecode.show(at)
      return keys.run(chosen)
    }

    typed = copy (@draft else Draft { text: @text, edge: edge else return })
    is_undone = chosen is :undo
    @draft = Draft { ..typed, is_undone }
    @text = if is_undone { timecode.show(at) } else { typed.text }
    @refusal = none
  }

  // That history can also reach this field from another one, or from a menu.
  fn notice_input(typed: Text, input_type: Str) {
    match input_type {
      "historyUndo" => undo_or_redo(:undo)
      "historyRedo" => undo_or_redo(:redo)
      else => @draft = Draft { text: typed, edge: edge else return }
    }
  }

  <label>
    {label}
    <input
      value={edit @text}
      disabled={edge is none}
      aria-invalid={@refusal is not none}
      on.focus={playback.pause()}
      on.input={notice_input(value, event.input_type)}
      on.keydown={undo_or_redo(keys.history_action(event) else return)}
      on.keydown.enter={apply()}
      on.blur={apply()}
    />
  </label>
  if @refusal is some(message) { <p class="danger" role="alert">{message}</p> }
}
