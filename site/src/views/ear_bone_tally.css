.tally {
  display: grid;
  grid-template-columns: repeat(auto-fill, minmax(3.5rem, 1fr));
  gap: 0.3rem;
  margin: 0;
  padding: 0;
}

.tally:not(:has(li)) { display: none }

li {
  display: grid;
  justify-items: center;
  gap: 0.1rem;
  margin: 0;
  padding: 0.3rem 0;
  border: 1px solid transparent;
  border-radius: 8px;
  background: var(--deck);
}

li small { font-size: 0.75rem }
.marks { display: flex; gap: 3px; color: var(--primary-text); font-size: 0.85rem; font-weight: 600 }

.short { border-color: var(--ear-bone); background: var(--ear-bone-wash) }
.short .marks { color: var(--ear-bone) }

/* Each mark has the shape of an ear bone. */
i {
  inline-size: 8px;
  block-size: 14px;
  border: 1.5px solid;
  border-radius: 70% 30% 55% 45% / 65% 45% 55% 35%;
  rotate: 12deg;
}

.collected { background: currentColor }
