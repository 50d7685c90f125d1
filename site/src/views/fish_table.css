.struck, .struck > * { text-decoration: line-through; color: var(--muted-foreground) }

.envelope {
  padding: 0.1rem 0.45rem;
  border-radius: 5px;
  background: var(--ear-bone-wash);
  font-weight: 600;
}
