.timeline { position: relative; height: 3.6rem; overflow: hidden; font-size: .8rem }
.timeline::before { content: ""; position: absolute; inset: 1.35rem 0 .25rem; border-radius: 6px; background: var(--muted) }
.timeline > * { position: absolute }
.month { inset-block: 0; padding-left: .35rem; border-left: 1px solid var(--border); color: var(--muted-foreground) }
.today { inset-block: 1rem 0; width: 2px; margin-left: -1px; background: var(--foreground) }
.bar { z-index: 1; container-type: inline-size; top: 1.35rem; height: 2rem }
.name { display: block; padding-inline: .3rem; overflow: hidden; line-height: 2rem; text-align: center; text-overflow: ellipsis; white-space: nowrap; font-weight: 600 }
@container (max-width: 2.2rem) { .name { display: none } }
.bench { border-radius: 6px; background: color-mix(in oklab, var(--primary) 30%, var(--card)) }
.mine { color: var(--primary-foreground); background: var(--primary) }
.mail { background: repeating-linear-gradient(90deg, var(--copper) 0 6px, transparent 6px 10px) center / 100% 3px no-repeat }

.legend { gap: .25rem 1rem; font-size: .85rem }
.legend span { display: inline-flex; align-items: center; gap: .4rem }
.legend i { width: 1.6rem; height: .8rem; border-radius: 3px }
.legend .now { width: 2px; background: var(--foreground) }
