.days { display: inline-block; min-width: 2.75rem; padding: .25rem .5rem; border-radius: var(--radius); text-align: center; font-weight: 600; background: color-mix(in oklab, var(--primary) 13%, transparent) }
.slow { background: color-mix(in oklab, var(--copper) 18%, transparent) }
.slowest { background: color-mix(in oklab, var(--copper) 42%, transparent) }
