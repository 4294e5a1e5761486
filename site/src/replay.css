.replay {
  inset: auto 0.5rem 1rem;
  grid-template-columns: 6rem 1fr auto;
  gap: 1rem;
  max-width: 29rem;
  padding: 0.7rem 1rem 0.7rem 0.7rem;
  font-variant-numeric: tabular-nums;
}

.dial-place, strong { display: block; color: var(--lamp) }
