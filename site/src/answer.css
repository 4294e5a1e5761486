.answer {
  position: absolute;
  inset: auto 1rem 1rem;
  display: grid;
  grid-template: minmax(0, 1fr) / minmax(0, 1fr) auto;
  gap: 0.5rem 1.5rem;
  align-items: center;
  max-width: 58rem;
  max-height: 42%;
  margin: 0 auto;
  padding: 0.8rem 1.5rem 0.8rem 0.9rem;
  border: var(--edge);
  border-radius: 1.2rem;
  background: var(--panel);
  animation: appear 0.4s;
}

.reading { display: flex; gap: 0.5rem 1.5rem; align-self: stretch; align-items: start; overflow-y: auto; outline: none }
#answer-words { display: grid; flex: 1; gap: 0.4rem; margin-block: auto }
#answer-words :global(p) { margin: 0 }
.bends { color: var(--lamp); font-weight: 600 }

.dial-place { flex: none; width: 8rem; color: var(--belief); font-size: 0.8rem; text-align: center }
.cellar { margin-left: 0.5em; color: var(--lamp) }
