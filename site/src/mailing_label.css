/* A label is paper, so it's light in dark mode too. */
.airmail { flex: 0 1 19rem; padding: 6px; border-radius: 6px; box-shadow: 0 1px 4px #0003; background: repeating-linear-gradient(135deg, #c8433b 0 12px, #fffdf7 12px 20px, #2d5ba3 20px 32px, #fffdf7 32px 40px) }
address { display: grid; gap: .15rem; padding: .9rem 1.1rem; border-radius: 2px; font-family: ui-monospace, monospace; font-size: .9rem; font-style: normal; color: #23201a; background: #fffdf7; overflow-wrap: anywhere }
small { letter-spacing: .08em; text-transform: uppercase; color: #6b6353 }
.lines { white-space: pre-line }
