// Shows the start of what will be exported, and offers it as a file.
import browser
import icons { Icon }
import extra/code_view
import widgets/dialog
import ../rules/output { Format }
import ../rules/seats { frame_height, frame_width }
import ../state/store
import ./controls { IconButton }

const preview_lines = 200

// The format is remembered, since there are many demos to export in the same way.
var format = Format.json

pub view ExportDialog(on.close) {
  var is_for_all = false
  live text = output.write(store.demos.filter(it => @is_for_all or it.id == store.demo.id), @format)
  live name = output.file_name(if @is_for_all { "all demos" } else { store.demo.name() }, @format)
  live lines = @text.lines()

  <dialog.Dialog class="large" aria-label="Export tiles" on.close={on.close()}>
    <header>
      <h2>"Export each tile’s rectangle over time"</h2>
      <IconButton icon={icons.x} label="Close" on.click={on.close()}/>
    </header>
    <p class="muted">
      if @format is :edit_list {
        "Each row is a range of the finished video, and where it begins in the recording, so that "
        "the sound can be cut to match."
      } else {
        "Rectangles are in pixels of a {frame_width} × {frame_height} frame. In each of its spans, "
        "a tile holds still or eases from its start to its end. At any other time it’s hidden. "
        "Times are the finished video’s."
      }
    </p>
    <div class="row">
      <div class="segmented" role="group" aria-label="Which demos">
        <button aria-pressed={not @is_for_all} on.click={@is_for_all = false}>"This demo"</button>
        <button aria-pressed={@is_for_all} on.click={@is_for_all = true}>"All demos"</button>
      </div>
      <div class="segmented" role="group" aria-label="Format">
        for choice in Format.all {
          <button aria-pressed={choice == @format} on.click={@format = choice}>
            {choice.label}
          </button>
        }
      </div>
    </div>
    <div class="sample">
      <code_view.Lines text={@lines[..min(@lines.size, preview_lines)].join("\n")} title={@name}/>
    </div>
    <footer>
      if @lines.size > preview_lines {
        <span class="muted">"The first {preview_lines} of {@lines.size.with_commas()} lines"</span>
      }
      <button class="primary" autofocus on.click={Files.download(File([@text], @name))}>
        <Icon name={icons.download}/>"Download"
      </button>
    </footer>
  </dialog.Dialog>
}
