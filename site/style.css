@import "stet/look";

/* Solder-mask green is for days on a bench, and copper is for days in the mail. */
@palette { color: #0b6e4f }

:root { --copper: light-dark(#b8691f, #e0a358); --font-size: 15px }

body { background: light-dark(#f6f7f3, var(--background)) }
.shell > header, .shell > header > nav { --muted-foreground: #bcd6ca; background: #0a3f30 }
.shell > header [aria-current] svg { color: var(--copper) }
.shell > header :is([aria-current], nav a:hover, .ghost:hover) { background: #ffffff1f }

.list small { white-space: normal; overflow-wrap: anywhere }
.pair { display: grid; grid-template-columns: repeat(auto-fit, minmax(10rem, 1fr)); gap: 1rem }
.description { max-width: 46rem; margin-block: 0 1.5rem; white-space: pre-line }
.hint { display: block; margin-top: .35rem; color: var(--muted-foreground) }
.form-dialog { width: 32rem }

.with-aside { display: grid; grid-template-columns: minmax(0, 1fr); gap: 1.25rem; align-items: start }

@media (min-width: 60rem) {
  .with-aside { grid-template: auto 1fr / minmax(0, 1fr) 25rem }
  .with-aside > :nth-child(2) { grid-row: span 2 }
}

.sign-in { width: 100%; max-width: 24rem; margin-inline: auto }
.signed-out { visibility: hidden }
.sign-in-again { width: 26rem; border: 0; background: none; box-shadow: none }
.sign-in-again[open] { display: grid; gap: 1rem }
.sign-in-again > .row { order: -1 }
.sign-in-again::backdrop { background: var(--background) }
fieldset[name=code] { display: contents }
