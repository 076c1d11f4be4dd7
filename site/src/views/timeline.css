section {
  --ruler-height: 24px;
  --clips-height: 68px;
  border-top: 1px solid var(--border);
  background: var(--card);
}

#scroller { max-height: 34dvh; overflow: auto; isolation: isolate; scrollbar-width: thin }
#sheet { display: grid; grid-template-columns: clamp(7rem, 8vw + 2.5rem, 9.5rem) 1fr; padding-right: 1rem }
#names { position: sticky; left: 0; z-index: 3; padding: 0 0.4rem 0 1rem; background: var(--card) }
#tracks { position: relative; margin-left: 6px; cursor: pointer; user-select: none }
#tracks.dragging { cursor: col-resize }

/* A finger scrubs on the ruler and the layouts, and scrolls on the lanes below. */
.top { position: sticky; top: 0; z-index: 1; background: var(--card); touch-action: none }

p.top {
  margin: 0;
  padding-top: var(--ruler-height);
  font-weight: 600;
  line-height: var(--clips-height);
  white-space: nowrap;
}

p.top small { position: absolute; bottom: 0; left: 0; color: var(--muted-foreground); font: 11px/1 var(--font-sans) }

.ruler { position: relative; height: var(--ruler-height); overflow: hidden; outline-offset: -2px }

.ruler span {
  position: absolute;
  bottom: 0;
  padding-left: 4px;
  border-left: 1px solid var(--input);
  color: var(--muted-foreground);
  font-size: 11px;
  white-space: nowrap;
}

#playhead {
  position: absolute;
  inset-block: 0;
  z-index: 2;
  width: 2px;
  margin-left: -1px;
  background: white;
  pointer-events: none;
}

#playhead::before {
  content: "";
  position: absolute;
  left: -5px;
  border: 6px solid transparent;
  border-top: 9px solid white;
}

footer { display: flex; flex-wrap: wrap; align-items: center; gap: 0 1rem; padding: 0.25rem 1rem }

.extras { display: flex; align-items: center; margin-left: auto }

@media (width < 700px) { .ruler span:not(:nth-child(3n + 1)) { display: none } }
