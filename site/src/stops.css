.stops { margin: 0; padding: 0; list-style: none }
.stops > li { margin: 0 }
.stop { display: flex; align-items: flex-start; gap: .85rem }
.about { flex: 1; min-width: 0; overflow-wrap: anywhere }
.trip { display: flex; align-items: center; gap: .5rem; margin: .25rem 0 .4rem 1rem; padding: .7rem 0 .7rem 1.7rem; border-left: 2px dashed var(--copper); font-size: .875rem; color: var(--muted-foreground) }
.trip :global(svg) { flex: none; color: var(--copper) }
