.welcome { display: grid; grid-template-columns: repeat(auto-fit, minmax(min(26rem, 100%), 1fr)); min-height: 100dvh }
.pitch, .door { display: grid; align-content: center; gap: 1.5rem; padding: clamp(1.5rem, 6vw, 5rem) }

/* The dots are the holes of a prototyping board. */
.pitch { color: #f2faf5; background: radial-gradient(#e0a3582e 2px, transparent 2.5px) 0 0 / 26px 26px, #0a3f30 }
.pitch :global(svg) { flex: none; width: 1.4em; height: 1.4em; color: #eeb977 }
.wordmark, li { display: flex; align-items: center; gap: .75rem; font-size: 1.05rem }
.wordmark { font-weight: 600 }
.headline { font-size: clamp(1.75rem, 4vw, 3rem); font-weight: 700; line-height: 1.1; letter-spacing: -.02em }
ul { display: grid; gap: .9rem; margin: 0; padding: 0 }
