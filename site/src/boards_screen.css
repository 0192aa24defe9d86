.board-card { position: relative }
.board-card:hover { border-color: var(--primary) }
h2 a { color: inherit; text-decoration: none }

/* The link covers its whole card. */
h2 a::after { content: ""; position: absolute; inset: 0 }

@media (min-width: 50rem) { .whereabouts { margin-inline-start: auto } }
