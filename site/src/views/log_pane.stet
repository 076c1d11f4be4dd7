// The field that the log is pasted into, with any problems that were found in it.
import extra/code_view { CodeField, Mark }
import widgets/menus
import ../rules/timecode { show_clock }
import ../state/editor
import ../state/store

const max_listed = 20

pub view LogPane() {
  var text = editor.log_text
  live lines = editor.log_text.lines()
  live marks =
    editor.problems.map(it => Mark { line: it.line, start: 0, end: @lines[it.line - 1].size })

  // Undo and other tabs change the log too.
  task follow_saved_log {
    restart on editor.log_text

    @text = editor.log_text
  }

  fn go_to_line(line: Size) {
    Window.place_caret("log", @lines[..line].join("\n"))
    Window.focus("log")
  }

  <section class="log-pane">
    <header><h2>"Log"</h2><Help/></header>
    <div class="field">
      <CodeField
        id="log"
        aria-label="Log"
        placeholder="0:00 Ana joins\n0:04-0:31 Ana speaks\n0:40-2:10 Ana shares\n3:00 Ana leaves"
        value={edit @text}
        marks={@marks}
        on.input={store.set(:log(value))}
      />
    </div>
    if editor.loose_zero is some(zero) {
      <p class="zero-note">
        "0:00 is {show_clock(zero)}, the time of the earliest line. An earlier line would move "
        "everything but the pins and trims. A “recording starts” line prevents that."
      </p>
    }
    <Problems on.pick={go_to_line(value)}/>
  </section>
}

view Problems(on.pick: Size) {
  live count = editor.problems.size

  <p class="summary" class.warning={@count > 0} role="status">
    {editor.call.people.size.with_noun("person", "people")}
    " · "
    if @count == 0 { "no problems" } else { {@count.with_noun("problem", "problems")} }
  </p>
  if @count > 0 {
    <ul class="problems">
      for problem in editor.problems[..min(@count, max_listed)] key problem {
        <li>
          <button class="link" on.click={on.pick(problem.line)}>"Line {problem.line}"</button>
          " {problem.message}"
        </li>
      }
    </ul>
  }
}

view Help() {
  <menus.Popover class="ghost small" popup_label="How to write a log" popup_class="log-help">
    view label() { "How to write it" }
    <p>"Each line has a time or a range, a name, and what they did."</p>
    <pre>
      "0:00 Ana joins\n0:04-0:31.5 Ana speaks\n0:40 Ana starts sharing\n2:10 Ana stops sharing\n3:00 Ana leaves"
    </pre>
    <p>
      "Any order will do, but lines with the same time, including all speech, count in the order "
      "in which they’re written. The exception is someone who joins or shares again just as they "
      "leave or stop. That’s a reconnection, and they carry on."
    </p>
    <p>
      "Speech that has no end lasts until the next “speaks” line with no range, unless that’s "
      "someone else who stops soon enough to be ignored. Rows from a spreadsheet work too."
    </p>
    <p>
      "Clock times can have AM or PM. In a range, one will do for both ends. With no AM or PM, "
      "14:02 is always minutes and seconds, so write 14:02:00 for the time of day."
    </p>
    <pre>"2:03 PM Ben joins\n2:03:10-2:03:40 PM Ben speaks"</pre>
    <p>"To line clock times up with the video, add:"</p>
    <pre>"14:02:10 recording starts\n14:07:45 recording ends"</pre>
  </menus.Popover>
}
