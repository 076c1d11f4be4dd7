.app { display: flex; flex-direction: column; min-height: 100dvh }

main { display: flex; flex: 1; flex-direction: column }

.workspace { position: relative; flex: 1; min-height: 20rem; background: var(--card) }
.workspace > :global(*) { position: absolute; inset: 0 }

.preview {
  display: flex;
  flex-direction: column;
  gap: 0.75rem;
  height: 100%;
  padding: 1rem 1rem 0.75rem;
  background: radial-gradient(ellipse at 50% 40%, #1f1d33, var(--background) 75%);
}

.stacked-log { height: 28rem; border-top: 1px solid var(--border); background: var(--card) }
