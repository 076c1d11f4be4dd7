.transport { display: flex; align-items: center; gap: 0.25rem }

.play { border-radius: 50%; background: var(--foreground); color: var(--background) }

.clock {
  margin: 0 0.5rem;
  color: var(--muted-foreground);
  font-variant-numeric: tabular-nums;
  white-space: nowrap;
}

b { color: var(--foreground); font-size: 1.1rem }

select { width: auto }
