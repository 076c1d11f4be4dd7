.transport { display: flex; flex-wrap: wrap; align-items: center; gap: 0.5rem 0.25rem }

.play { border-radius: 50%; background: var(--foreground); color: var(--background) }

.clock, .finished {
  margin: 0 0.5rem;
  color: var(--muted-foreground);
  font-variant-numeric: tabular-nums;
  white-space: nowrap;
}

b { color: var(--foreground); font-size: 1.1rem }

.finished b { font-size: inherit }

.alert { margin: 0 }

select { width: auto }

.tools { display: flex; flex: auto; flex-wrap: wrap; justify-content: space-between; gap: 0.5rem }
.edits { display: flex; gap: 0.35rem }

.pinned { border-color: var(--pin); color: var(--pin) }
