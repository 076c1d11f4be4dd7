.name, .lane { position: relative; height: 28px; margin: 0; padding: 0; list-style: none }

.name {
  overflow: hidden;
  color: oklch(0.82 0.11 var(--hue));
  font-weight: 500;
  line-height: 28px;
  text-overflow: ellipsis;
  white-space: nowrap;
}

.stay { top: 6px; height: 16px; border-radius: 4px; background: oklch(0.7 0.1 var(--hue) / 0.13) }
.share { top: 3px; height: 22px; border: 1.5px solid #f6f4ee; border-radius: 5px; background: #f6f4ee22 }
.turn { top: 8px; height: 12px; border-radius: 3px; background: oklch(0.74 0.13 var(--hue)) }

.ignored {
  top: 11px;
  height: 6px;
  min-width: 6px;
  border-radius: 3px;
  background: oklch(0.66 0.1 var(--hue));
}

.legend {
  --hue: 195;
  display: flex;
  flex-wrap: wrap;
  gap: 0.25rem 1rem;
  margin: 0 1rem 0 0;
  color: var(--muted-foreground);
  font-size: 0.8rem;
}

.legend span { display: flex; align-items: center; gap: 0.4rem }
.legend :is(.turn, .share) { width: 18px; height: 11px; border-radius: 3px }
