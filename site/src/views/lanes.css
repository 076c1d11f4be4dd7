.person, .lane { position: relative; height: 28px; margin: 0; padding: 0; list-style: none }

.person { display: flex; align-items: center; gap: 0.4rem }
.person input { flex: none; margin: 0 }
.person div { min-width: 0 }
.mark { margin: 0; color: var(--muted-foreground); font-size: 10px; line-height: 10px }

.name {
  margin: 0;
  overflow: hidden;
  color: oklch(0.82 0.11 var(--hue));
  font-weight: 500;
  line-height: 16px;
  text-overflow: ellipsis;
  white-space: nowrap;
}

.stay { top: 6px; height: 16px; border-radius: 4px; background: oklch(0.7 0.1 var(--hue) / 0.13) }
.guest .stay { border: 1px dashed oklch(0.7 0.1 var(--hue) / 0.7); background: none }
.share { top: 3px; height: 22px; border: 1.5px solid #f6f4ee; border-radius: 5px; background: #f6f4ee22 }
.turn { top: 8px; height: 12px; border-radius: 3px; background: oklch(0.74 0.13 var(--hue)) }

.ignored {
  top: 11px;
  height: 6px;
  min-width: 6px;
  border-radius: 3px;
  background: oklch(0.66 0.1 var(--hue));
}

.legend {
  --hue: 195;
  display: flex;
  flex-wrap: wrap;
  gap: 0.25rem 1rem;
  margin: 0 1rem 0 0;
  color: var(--muted-foreground);
  font-size: 0.8rem;
}

.legend span { display: flex; align-items: center; gap: 0.4rem }
.legend :is(.turn, .share) { width: 18px; height: 11px; border-radius: 3px }
