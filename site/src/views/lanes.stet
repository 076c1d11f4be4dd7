// A lane of the timeline for each person, which shows what the log says about them.
import ../rules/speech_bars
import ../rules/timecode { show_span }
import ../rules/turns
import ../state/editor
import ../state/store
import ./art
import ./scale { Bar }

live recorded_turns = turns.of(editor.call)
live finished_turns = turns.of(editor.video.call)

live bars =
  speech_bars.of(@recorded_turns, @finished_turns, editor.trims, editor.video.kept, editor.pace)

pub view Name(person: Str) {
  live is_guest = editor.call.is_guest(person)

  <div class="person" style.--hue={art.hue_of(person)}>
    <input
      type="checkbox"
      role="switch"
      aria-label="{person} is a guest"
      data-tip="A guest gives up their seat to the team while they’re only listening"
      checked={@is_guest}
      on.change={store.set(:guest(person, checked))}
    />
    <div>
      <p class="name">{person}</p>
      if @is_guest { <p class="mark">"Guest"</p> }
    </div>
  </div>
}

pub view Lane(person: Str) {
  <ul
    class="lane"
    class.guest={editor.call.is_guest(person)}
    aria-label={person}
    style.--hue={art.hue_of(person)}
  >
    for feed in editor.call.feeds.filter(it => it.source.person == person) key feed {
      match feed.source.kind {
        :face => <Bar
          span={feed.span}
          class="stay"
          aria-label="In the call {show_span(feed.span)}"
        />
        :screen => <Bar span={feed.span} class="share" aria-label="Sharing {show_span(feed.span)}"/>
      }
    }
    for turn in @bars.filter(it => it.person == person) key turn.span {
      if turn.is_ignored {
        <Bar span={turn.span} class="ignored" aria-label="Ignored {show_span(turn.span)}"/>
      } else {
        <Bar span={turn.span} class="turn" aria-label="Speaking {show_span(turn.span)}"/>
      }
    }
  </ul>
}

pub view Legend() {
  live ignored = @finished_turns.count(turn => turn.is_interjection(editor.pace))

  <p class="legend">
    <span><i class="turn"></i>"Speaking"</span>
    <span><i class="share"></i>"Sharing"</span>
    <span>
      <i class="ignored"></i>"{@ignored.with_noun("interjection", "interjections")} ignored"
    </span>
  </p>
}
