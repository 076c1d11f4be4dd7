// Who is in a layout, in the order of its seats, and who else could be.
import icons { Icon }
import extra/sortable { Sortable }
import ../rules/call { Source }
import ../rules/casting
import ../rules/layout { Layout }
import ../rules/seats { Style, max_seats }
import ../rules/track { Clip }
import ../state/editor
import ../state/edits
import ./art

pub view TileList(clip: Clip) {
  live shown = clip.layout.sources()
  live others = casting.available(editor.call, clip.span).filter(it => not @shown.has(it))

  // Slides that had the whole frame stay large when a face is added.
  fn pin(sources: [Source]) {
    style = if clip.layout.shape() == :slides { Style.featured } else { clip.layout.style }
    edits.pin(Layout(style, sources))
  }

  fn reorder(move: sortable.Move<Source>) {
    var sources = copy @shown
    move.apply(edit sources, source => source)
    pin(sources)
  }

  <Sortable
    class="shown"
    label="Tiles"
    items={@shown}
    id={source => source}
    name={source => source.label()}
    flow={:across}
    on.move={reorder(value)}
  >
    view row(source) {
      <span class="source" style.--hue={art.hue_of(source.person)}>{source.label()}</span>
      <button
        class="icon ghost small"
        aria-label="Remove {source.label()}"
        disabled={@shown.size == 1}
        on.click={pin(@shown.filter(it => it != source))}
      >
        <Icon name={icons.x}/>
      </button>
    }
  </Sortable>
  <div class="others">
    for source in @others key source {
      <button
        class="ghost small"
        aria-label="Add {source.label()}"
        disabled={@shown.size == max_seats}
        on.click={pin(@shown + [source])}
      >
        <Icon name={icons.plus}/>{source.label()}
      </button>
    }
  </div>
}
