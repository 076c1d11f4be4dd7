div { display: flex; flex-wrap: wrap; gap: 0 1rem }

label {
  display: flex;
  align-items: center;
  gap: 0.5rem;
  color: var(--muted-foreground);
  font-size: 0.8rem;
  font-weight: normal;
  white-space: nowrap;
}

input { width: 5.5rem }

b { width: 2.4rem; color: var(--foreground); font-variant-numeric: tabular-nums }

@media (width < 700px) {
  label { width: 100%; min-height: 2rem }
  input { width: 50%; margin-left: auto }
}
