section { display: flex; flex-direction: column; gap: 0.5rem; height: 100%; padding: 0.75rem 1rem }

header { display: flex; align-items: center; justify-content: space-between }

.field {
  --code-min-height: 100cqh;
  --code-max-height: 100cqh;
  container-type: size;
  flex: 1;
  min-height: 6rem;
}

.summary, .zero-note { margin: 0; font-size: 0.8rem }
.summary:not(.warning) { color: var(--muted-foreground) }

.problems { max-height: 7rem; margin: 0; padding: 0; overflow: auto; font-size: 0.8rem; list-style: none }
.problems li + li { margin-top: 0.3rem }

p, pre { margin: 0 0 0.5rem }
