.duty { display: flex; flex-wrap: wrap; align-items: flex-start; gap: 1rem 1.25rem }
.summary { flex: 1 1 14rem; display: grid; gap: .3rem; justify-items: start; overflow-wrap: anywhere }
.board { font-weight: 600; color: var(--primary-text); text-decoration: none }
.board:hover { text-decoration: underline }
h2, p { margin: 0 }
h2 { font-size: 1.35rem }
.buttons { margin: .6rem 0 0 }
.duty > * { margin: 0 }
.emblem { display: grid; place-items: center; width: 3rem; height: 3rem; border-radius: var(--radius); color: var(--primary-foreground); background: var(--primary) }
.emblem :global(svg) { width: 1.5rem; height: 1.5rem }
.mail { color: var(--background); background: var(--copper) }
.quiet { color: var(--muted-foreground); background: var(--muted) }

@media (max-width: 40rem) { .emblem { display: none } }
