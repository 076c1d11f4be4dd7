header {
  display: flex;
  flex-wrap: wrap;
  align-items: center;
  gap: 0.5rem 1.5rem;
  padding: 0.6rem 1rem;
  border-bottom: 1px solid var(--border);
  background: var(--card);
}

h1 { display: flex; align-items: center; gap: 0.5rem; margin: 0; color: var(--primary-text); font-size: 1rem }
h1 span { color: var(--foreground) }

.actions { display: flex; align-items: center; gap: 0.35rem; margin-left: auto }

.switcher { display: flex; flex-wrap: wrap; align-items: center; gap: 0.5rem 0.75rem }
.title { display: flex; align-items: center; gap: 0.2rem }
.title input { width: 15rem; font-weight: 600 }

small { margin: 0; color: var(--muted-foreground); font-size: inherit }

@media (width < 1050px) {
  header { column-gap: 0.5rem }
  .switcher { order: 1; width: 100% }
  .title { flex: 1 1 14rem }
  .title input { flex: 1; width: 0 }
}

@media (width < 700px) {
  h1 { flex: 1; font-size: 0.85rem; line-height: 1.1 }
  .title { order: 1 }
  label { margin-left: auto }
}
