section {
  display: grid;
  grid-auto-rows: max-content;
  align-content: start;
  gap: 0.5rem;
  height: 100%;
  padding: 1rem;
  overflow: auto;
}

header { display: flex; align-items: center; gap: 0.5rem }

h3 { margin: 0.4rem 0 0; font-size: 0.85rem }

p { margin: 0; font-size: 0.85rem }

.why { min-height: 2lh; color: var(--muted-foreground) }
.length { margin-left: auto; color: var(--muted-foreground); white-space: nowrap }

.shapes { display: grid; grid-template-columns: repeat(auto-fill, minmax(68px, 1fr)); gap: 3px }

.shapes button {
  display: grid;
  justify-items: center;
  align-content: start;
  gap: 3px;
  padding: 6px 2px 4px;
  border-radius: 7px;
  font-size: 11px;
  text-align: center;
}

.shapes button:enabled:hover { background: #2b2d3a }
.shapes button:disabled { opacity: 0.35 }
.shapes button:enabled[aria-pressed="true"] { background: #3d3880; box-shadow: inset 0 0 0 1.5px #a79dff }

.restore { justify-self: start }
.clear { justify-self: start; font-size: 0.8rem }
