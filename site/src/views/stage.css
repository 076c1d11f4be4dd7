.surround { container-type: size; display: grid; place-items: center; flex: 1; min-height: 0 }

.stage {
  position: relative;
  display: grid;
  place-items: center;
  width: min(100cqw, 100cqh * 16 / 9);
  aspect-ratio: 16 / 9;
  overflow: hidden;
  border-radius: 8px;
  background: #050508;
  box-shadow: 0 0 0 1px var(--border), 0 16px 48px #0008;
}

.playing { --talking: running }

p { max-width: 22rem; padding: 1rem; color: var(--muted-foreground); text-align: center }

.tile { position: absolute; container-type: size; overflow: hidden; border-radius: 8px }

.speaking::after {
  content: "";
  position: absolute;
  inset: 0;
  border: 2px solid oklch(0.88 0.12 var(--hue));
  border-radius: inherit;
}

span {
  position: absolute;
  left: 0.5em;
  bottom: 0.5em;
  max-width: 85%;
  padding: 0.05em 0.5em;
  overflow: hidden;
  border-radius: 0.35em;
  background: #000a;
  color: white;
  font-size: clamp(9px, 4cqw, 13px);
  text-overflow: ellipsis;
  white-space: nowrap;
}

@media (width < 900px) { .surround { flex: none; height: min((100vw - 2rem) * 9 / 16, 55dvh) } }
