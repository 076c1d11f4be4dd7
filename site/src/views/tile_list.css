.shown, .others { display: flex; flex-wrap: wrap; gap: 4px; min-height: 0; margin: 0; padding: 0 }

.shown :global(li) { gap: 0; padding: 1px; border-radius: 7px; background: #2b2d3a }

.source { color: oklch(0.82 0.11 var(--hue)); font-size: 0.85rem; font-weight: 500; overflow-wrap: anywhere }

.others button { max-width: 100%; overflow: hidden; border: 1px dashed var(--input); color: var(--muted-foreground) }
