.aiming { grid-template: "dial title title" "dial sliders button" / auto 1fr auto; gap: 0.25rem 1.5rem }

h2 { grid-area: title; font-size: 1.5rem }
small { display: inline-block; color: var(--muted-foreground); font: 0.875rem var(--font-sans); letter-spacing: 0 }
button { grid-area: button; justify-self: stretch }

.sliders { grid-area: sliders; display: grid; grid-template-columns: 1.5fr 1fr 1.1fr; gap: 0.4rem 1.5rem }
label { white-space: nowrap }
strong { color: var(--lamp); font-variant-numeric: tabular-nums }
input { width: 100%; accent-color: var(--lamp) }

.dial-place { grid-area: dial; width: 8rem; color: var(--belief); cursor: pointer }

@media (max-height: 500px), (max-width: 800px) {
  .aiming { inset: auto 0.5rem 0.5rem; padding-block: 0.4rem }
  .aiming, .sliders { column-gap: 0.9rem }
  .dial-place { width: 5.5rem }
  h2 { font-size: 1.1rem }
}

@media (max-width: 640px) {
  .aiming {
    inset: auto 0.5rem 0.5rem;
    grid-template: "title title" "dial sliders" "button sliders" / auto 1fr;
    gap: 0.5rem 1rem;
    padding: 0.8rem;
  }
  .sliders { grid-template-columns: 1fr }
  .dial-place { width: 7.5rem }
  h2 { font-size: 1.25rem }
}

/* This leaves room for the top bar and the arrow's head. */
@media (max-width: 640px) and (max-height: 400px) {
  .aiming { inset: auto 0.35rem 0.35rem; row-gap: 0.2rem; padding-block: 0.4rem }
  h2 { margin: 0; font-size: 1.1rem; line-height: 1.1 }
  .sliders, label { gap: 0 }
  input { height: 1.5rem; min-height: 0 }
  .dial-place { width: 5.5rem }
}
