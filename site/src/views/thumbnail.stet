// A small diagram of a layout, with each person in their color.
import ../rules/layout { Layout, Tile }
import ../rules/seats { frame_height, frame_width }
import ./art

// Tiles are drawn a little small, or the gaps between them would vanish at this size.
const inset = 24

pub view Thumbnail(layout: Layout) {
  <svg class="thumbnail" viewBox="0 0 {frame_width} {frame_height}" aria-hidden="true">
    for Tile { source, rect } in layout.tiles() key source {
      <rect
        class={source.kind.name}
        style.--hue={art.hue_of(source.person)}
        x={rect.x + inset}
        y={rect.y + inset}
        width={rect.width - 2 * inset}
        height={rect.height - 2 * inset}
        rx="50"
      />
    }
  </svg>
}
