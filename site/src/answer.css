.answer { grid-template: minmax(0, 1fr) / minmax(0, 1fr) auto; gap: 0.5rem 1.5rem; max-height: 42% }

.reading { display: flex; gap: 0.5rem 1.5rem; align-self: stretch; align-items: start; overflow-y: auto; outline: none }
#answer-words { display: grid; flex: 1; gap: 0.4rem; margin-block: auto }
#answer-words :global(p) { margin: 0 }
.bends { color: var(--lamp); font-weight: 600 }

.dial-place { flex: none; width: 8rem; color: var(--belief); font-size: 0.8rem; text-align: center }
.cellar { margin-left: 0.5em; color: var(--lamp) }

@media (max-width: 640px) {
  .answer { inset: auto 0.5rem 0.5rem; grid-template: minmax(0, 1fr) auto / 100%; max-height: 46%; padding: 0.8rem }
  .reading { column-gap: 0.8rem }
  .dial-place { width: 5.5rem }
}

@media (max-height: 400px) and (orientation: landscape) {
  .answer {
    position: static;
    grid-template: minmax(0, 1fr) auto / 100%;
    max-height: none;
    margin: 0;
    padding: 0.6rem 0.8rem;
    border-width: 0 0 0 1px;
    border-radius: 0;
  }
  .reading { flex-wrap: wrap; justify-content: center; column-gap: 0.8rem }
  .dial-place { width: 5.5rem }
  #answer-words { flex-basis: 8rem }
}
