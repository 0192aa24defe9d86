@import "stet/look";

/* Solder-mask green is for days on a bench, and copper is for days in the mail. */
@palette { color: #0b6e4f }

:root { --copper: light-dark(#b8691f, #e0a358); --font-size: 15px }

.brand svg { color: var(--primary-text) }
.top { align-items: flex-start }
.pair { display: grid; grid-template-columns: repeat(auto-fit, minmax(10rem, 1fr)); gap: 1rem }
.description { max-width: 46rem; white-space: pre-line }
.hint { display: block; margin-top: .35rem; color: var(--muted-foreground) }
.form-dialog { width: 32rem }

.sign-in { width: 100%; max-width: 24rem; margin-inline: auto }
.signed-out { visibility: hidden }
.sign-in-again { width: 26rem; border: 0; background: none; box-shadow: none }
.sign-in-again[open] { display: grid; gap: 1rem }
.sign-in-again > .row { order: -1 }
.sign-in-again::backdrop { background: var(--background) }
fieldset[name=code] { display: contents }
