.offer { display: grid; gap: 0.4rem; max-width: 27rem }
.offer .row { gap: 0.5rem }
select { width: auto }
select, button { background-color: var(--panel) }
small { color: var(--foreground); text-shadow: 0 0 0.4rem var(--night) }
