.stops { margin: 0; padding: 0; list-style: none }
.stops > li, p { margin: 0 }
.stop { position: relative; display: flex; align-items: flex-start; gap: .85rem }
.about { flex: 1; display: grid; gap: .1rem; min-width: 0; overflow-wrap: anywhere }
.trip { position: relative; display: flex; align-items: center; gap: .5rem; padding: 1rem 0 1rem 3rem; font-size: .875rem; color: var(--muted-foreground) }
.trip :global(svg) { flex: none; color: var(--copper) }

/* A trace joins the stops. It's solid beside a loan, and dashed beside a trip. */
.trip::before, li:not(:last-child) > .stop::before { content: ""; position: absolute; left: 1rem }
.trip::before { inset-block: .25rem; border-left: 2px dashed var(--copper) }
.stop::before { inset-block: 2.4rem 0; border-left: 2px solid var(--primary) }
