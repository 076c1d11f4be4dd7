.adding {
  display: flex;
  flex-wrap: wrap;
  align-items: center;
  gap: 0.5rem;
  margin-top: 1rem;
  padding: 1rem;
  border: 1px dashed var(--input);
  border-radius: var(--radius);
}
