.offer { --gap: .6rem; padding: 1rem; border-radius: var(--radius); background: color-mix(in oklab, var(--primary) 10%, transparent) }
.headline { font-weight: 600; color: var(--primary-text) }
dl { display: grid; grid-template-columns: 1fr; gap: .3rem; margin: 0 }
dl > div { display: flex; justify-content: space-between; gap: 1rem }
dd { margin: 0; white-space: nowrap; font-weight: 600 }
.pending { height: 12rem }
