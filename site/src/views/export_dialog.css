.sample {
  --code-max-height: 42dvh;
  height: 42dvh;
  overflow: hidden;
  border-radius: var(--radius);
  background: var(--background);
}

footer span { align-self: center; margin-right: auto }
