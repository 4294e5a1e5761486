.replay {
  position: absolute;
  inset: auto 0.5rem 1rem;
  display: grid;
  grid-template-columns: 6rem 1fr auto;
  gap: 1rem;
  align-items: center;
  max-width: 29rem;
  margin: 0 auto;
  padding: 0.7rem 1rem 0.7rem 0.7rem;
  border: var(--edge);
  border-radius: 1.2rem;
  background: var(--panel);
  font-variant-numeric: tabular-nums;
}

.dial-place, strong { display: block; color: var(--lamp) }
