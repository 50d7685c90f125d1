.move {
  justify-self: start;
  min-block-size: 2.5rem;
  margin-block-start: 0.375rem;
  background: var(--card);
  box-shadow: inset 0 0 0 1px var(--query);
  font-weight: 600;
}
