// The times at which the layout or the trim at the playhead begins and ends, as fields.
import ../rules/span { Span, Time }
import ../rules/timecode
import ../rules/track { Clip }
import ../state/cuts { Edge }
import ../state/keys
import ../state/playback
import ../state/store
import ../state/time_drafts { Draft, Stage }
import ../state/trimming { End }

pub view RangeFields(span: Span) {
  <div class="range">
    <EdgeField
      label="From"
      at={span.from}
      edge={edge_of(playback.trim, playback.previous_clip, playback.clip, is_start: true)}
      on.move={playback.show(Span { ..span, from: value })}
    />
    <EdgeField
      label="To"
      at={span.to}
      edge={edge_of(playback.trim, playback.clip, playback.next_clip, is_start: false)}
      on.move={playback.show(Span { ..span, to: value })}
    />
  </div>
}

fn edge_of(selected: Span?, left: Clip?, right: Clip?, is_start: Bool) -> Edge? {
  if selected is some(trim) { return Edge.trim(End { trim, is_start }) }
  Edge.cut(try left, try right)
}

view EdgeField(label: Str, at: Time, edge: Edge?, on.move: Time) {
  var draft: Draft? = none
  live text = @draft?.shown_text() else timecode.show(at)
  live refusal = @draft?.refusal()

  task follow_selection {
    restart on at

    @draft = @draft?.after_selection_moves()
  }

  // The edge that a time was typed for may be gone once the demo has changed.
  task drop_when_outdated {
    restart on store.demo

    @draft = none
  }

  fn finish_typing() {
    typed = copy (@draft else return)
    match typed.stage {
      :typed(_) | :left_behind => {
        stage = enter(typed)

        // The outcome goes with what the field shows by now, which may be another edge's time.
        @draft = Draft { text: @text, edge: edge else typed.edge, stage }
      }
      :taken_back => @draft = none
      :refused(_) | :accepted => {}
    }
  }

  fn enter(typed: Draft) -> Stage {
    is_selected = edge == typed.edge
    to = typed.move_edge() catch why {
      if why is :bad_trim(reason) and not is_selected { trimming.explain(reason) }
      return :refused(why)
    }

    if is_selected { on.move(to) }
    :accepted
  }

  // The browser's own history runs across every field, and would go on from here into the log.
  fn undo_or_redo(chosen: keys.Action) {
    if edit @draft is some(draft) and draft.stage is not :accepted {
      draft.stage = if chosen is :undo { :taken_back } else { :typed(none) }
    } else {
      @draft = none
      keys.run(chosen)
    }
  }

  // That history can also reach this field from another one, or from a menu. It has then changed
  // the text already, and that's what Redo restores in place of a refused time.
  fn notice_input(typed: Text, input_type: Str) {
    if edit @draft is some(draft) and draft.stage is :refused(_) { draft.text = typed }
    match input_type {
      "historyUndo" => undo_or_redo(:undo)
      "historyRedo" => undo_or_redo(:redo)
      else => @draft = Draft { text: typed, edge: edge else return, stage: :typed(@refusal) }
    }
  }

  <label>
    {label}
    <input
      value={@text}
      disabled={edge is none}
      aria-invalid={@refusal is not none}
      on.focus={playback.pause()}
      on.input={notice_input(value, event.input_type)}
      on.keydown={undo_or_redo(keys.history_action(event) else return)}
      on.keydown.enter={finish_typing()}
      on.blur={finish_typing()}
    />
  </label>
  if @refusal is some(refusal) { <p class="danger" role="alert">{refusal.message()}</p> }
}
