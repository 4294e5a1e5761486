@import "stet/look";

@palette { color: #f5b04c; gray: warm }

:root {
  --font-heading: "Iowan Old Style", "Palatino Linotype", Palatino, Georgia, serif;
  --night: #05080d;
  --lamp: #ffc266;
  --belief: #5cd3ff;
  --results-width: min(24rem, 50vw);
  --panel: rgb(11 14 20 / 0.88);
  --edge: 1px solid rgb(255 255 255 / 0.12);
}

.game { position: fixed; inset: 0; display: grid; overflow: hidden; background: var(--night) }
.game { grid-template: 100% / minmax(0, 1fr) 0 }
.phase-overview { grid-template: 100% / minmax(0, 1fr) var(--results-width) }

@media (orientation: portrait) {
  .game { grid-template: minmax(0, 1fr) 0% / 100% }
  .phase-overview { grid-template: minmax(0, 1fr) 48% / 100% }
}

@media (prefers-reduced-motion: no-preference) {
  .phase-overview { transition: grid-template 0.8s }
}

.stage { position: relative; min-width: 0; min-height: 0 }
canvas { position: absolute; inset: 0; width: 100%; height: 100%; outline-offset: -3px; touch-action: none }
.phase-aiming canvas { cursor: move }
.phase-overview canvas { cursor: grab }

h1, h2 { font-family: var(--font-heading); font-weight: 500 }
button.primary { padding: 0.7rem 1.4rem; background: var(--lamp); color: #231503; font-weight: 650 }

.top-bar { position: absolute; inset: 0 0 auto; z-index: 1; padding: 1rem; pointer-events: none }
.top-bar > * { background: var(--panel); pointer-events: auto }

.whereabouts { padding: 0.45rem 1rem; border-radius: 1.2rem; font-variant-numeric: tabular-nums }
.whereabouts strong { color: var(--belief) }

.welcome {
  position: absolute;
  inset: 0 0 auto;
  max-height: 100%;
  overflow-y: auto;
  padding: clamp(1.25rem, 6vh, 4rem) clamp(1.25rem, 5vw, 4rem) 9rem;
  background: radial-gradient(62rem 100% at 0 0, rgb(5 8 13 / 0.85) 45%, transparent);

  h1 { font-size: clamp(2.2rem, min(12vw, 9vh), 5rem); line-height: 1 }
  .row { gap: 1rem }
  h1 span { display: block; color: var(--lamp); font-style: italic }
  p { max-width: 27rem; font-size: 1.05rem }
  .alert { padding-block: 0.5rem; font-size: 0.95rem }
  .seen { display: block; max-width: 27rem }
  .seen p { display: inline; margin-right: 0.5rem; font-size: inherit }
  #cellar-notices:empty { position: absolute }
}

@media (max-width: 640px) {
  .welcome { padding-top: 4rem }
}

@media (max-height: 400px) {
  .welcome { height: 100%; padding-block: 1.25rem }

  /* Focusing Climb down scrolls it to the middle, which would put a notice under the top bar. */
  .welcome .primary { scroll-margin-top: 11rem }
}

dialog.logbook { width: min(44rem, 100vw - 2rem); max-width: none }
dialog.logbook h2 { font-size: 1.6rem }

/* The table's edge would cut off a ring outside the button. */
dialog.logbook td button { outline-offset: -2px }

/* A notice goes under the top bar, away from the controls at the foot of the window. */
.toasts { --toasts-inset: 4.5rem 0 auto; width: min(30rem, 100vw - 1rem); margin-inline: auto }

/* `warn` in src/saving.stet gives this kind a Dismiss button, so the toast's own × is hidden. */
.toast[data-kind=error] [aria-label=Dismiss] { display: none }

/* The panels for aiming, an answer and the replay float over the foot of the view. */
.floating {
  position: absolute;
  display: grid;
  align-items: center;
  margin: 0 auto;
  border: var(--edge);
  border-radius: 1.2rem;
  background: var(--panel);
}

/* An answer takes the aiming panel's place, so those two have one shape. */
.at-halt { inset: auto 1rem 1rem; max-width: 58rem; padding: 0.8rem 1.5rem 0.8rem 0.9rem; animation: appear 0.4s }

.hint {
  position: absolute;
  inset: auto 1rem 2rem;
  width: fit-content;
  margin: 0 auto;
  padding: 0.5rem 1.1rem;
  border-radius: 1.2rem;
  background: var(--panel);
  text-align: center;
  pointer-events: none;
}

.hint.quiet { bottom: 0.25rem; background: none; color: var(--muted-foreground) }

/* Once a trip has set out, the top bar mustn't cover the controls or the map. */
@media (max-width: 640px), (max-height: 400px) {
  .game:not(.phase-cellar) {
    .top-bar { gap: 0.25rem; padding: 0.35rem }
    .top-bar > *, .hint.quiet { font-size: 0.75rem; line-height: 1.25 }
    .top-bar button { height: auto; min-height: 1.75rem; padding: 0 0.5rem }
    .toasts { --toasts-inset: 2.5rem 0 auto }
  }
  .whereabouts { flex: 1 1 8rem; max-width: fit-content; padding: 0.3rem 0.6rem }
  .hint.quiet { inset-inline: 0; padding: 0 }
  .roomy-only { display: none }
}

/* In a short window, an answer goes beside the view, where it leaves the cellar in sight. */
@media (max-height: 400px) and (orientation: landscape) {
  .phase-answer { grid-template: 100% / minmax(0, 1fr) var(--results-width) }
  :is(.phase-answer, .phase-overview) canvas { top: 3.5rem; height: calc(100% - 4.5rem) }
}

/* Over a map this narrow, the top bar and the hint each take two rows. */
@media (max-width: 540px) and (max-height: 400px) and (orientation: landscape) {
  .phase-overview canvas { top: 5rem; height: calc(100% - 7rem) }
}

@keyframes appear { from { opacity: 0 } }
