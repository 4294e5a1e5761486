.results {
  display: grid;
  grid-template: minmax(0, 1fr) auto / minmax(0, 1fr);
  width: var(--results-width);
  min-height: 0;
  border-left: var(--edge);
  background: #0b0e14;
  animation: appear 0.8s;
}

.report { gap: 1.25rem; padding: 1.5rem; overflow-y: auto }
section { gap: 0.8rem; padding-top: 1.25rem; border-top: var(--edge) }
footer { padding: 0.8rem 1.5rem; border-top: var(--edge) }
footer .primary { flex: 1 }

h2 { font-size: 2.1rem; line-height: 1.1; outline: none; scroll-margin-top: 2rem }
p { color: var(--muted-foreground) }
.uncounted { color: var(--lamp) }
strong { display: block; color: var(--foreground) }

.scores { display: grid; grid-template-columns: 1fr 1fr; gap: 1.5rem; margin: 0 }
.scores > div { display: block }
dd { margin: 0; font: 2.6rem / 1.2 var(--font-heading); font-variant-numeric: lining-nums }
dd small { color: var(--muted-foreground); font: 0.875rem var(--font-sans) }
.bar { height: 4px; overflow: hidden; border-radius: 2px; background: rgb(255 255 255 / 0.12) }
.bar div { height: 100%; background: var(--lamp) }

/* Practice lists its halts one under another. */
.report :global([aria-orientation=vertical]) { gap: 0; border: none }
.report :global([aria-orientation=vertical] [role=tab]) {
  display: flex;
  flex-wrap: wrap;
  gap: 0 0.5rem;
  justify-content: start;
  height: auto;
  min-height: 0;
  padding: 0.3rem 0.5rem;
  text-align: start;
  white-space: normal;
}
.report :global([aria-orientation=vertical] [aria-selected=true]) { background: rgb(255 255 255 / 0.1) }
.miss { color: var(--belief) }
.bends { margin-left: auto; font-weight: 400 }
.report > div > button { max-width: 100%; white-space: normal }

.findings { gap: 0.8rem; padding-top: 0.9rem }

figure { gap: 0 1rem; margin: 0 }
figcaption { display: grid; flex: 1 1 8rem; gap: 0.3rem; margin: 0; color: inherit; font-size: inherit }
.bend { width: 4rem; fill: none; stroke-width: 3; stroke-linecap: round; stroke-linejoin: round }
path.real { stroke: var(--lamp) }
path.imagined { stroke: var(--belief); stroke-dasharray: 1 6 }

.key { display: grid; gap: 0.3rem; margin: 0; padding: 0; list-style: none }
.key li { margin: 0 }
.key li::before { content: ""; display: inline-block; width: 1.3rem; margin: 0 0.5rem 0.25em 0 }
.real::before { border-top: 3px solid var(--lamp) }
.imagined::before { border-top: 3px dotted var(--belief) }

@media (orientation: portrait) {
  .results { width: auto; border-top: var(--edge); border-left: none }
}

@media (max-width: 640px), (max-height: 500px) {
  .report { gap: 0.8rem; padding: 1rem }
  footer { padding: 0.6rem 1rem }
  h2 { font-size: 1.6rem }
  dd { font-size: 1.9rem }

  /* If the panel were too wide, the focus would scroll the top bar and the map off to the left. */
  .scores { grid-template-columns: repeat(auto-fit, minmax(6rem, 1fr)); row-gap: 0.5rem }
  footer button.primary { padding-inline: 0.5rem }
}

@media (max-width: 400px) and (max-height: 300px) {
  .uncounted { font-size: 0.75rem; line-height: 1.25 }
}

/* Three buttons would leave no room for a list of halts, so there they scroll with it. */
@media (max-width: 640px), (max-height: 500px) {
  :global(.practice) .results { display: block; overflow-y: auto; scroll-padding-block: 0.5rem }
  :global(.practice) .report { overflow: visible }
  :global(.practice) footer button { flex: auto; height: auto; padding: 0.5rem; white-space: normal }
}
