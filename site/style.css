@import "stet/look";

/* The amber of a projector's lamp, in a dark room. */
@palette { color: #f0b24a; gray: warm }

:root { --font-heading: "Iowan Old Style", Charter, Georgia, "Liberation Serif", serif }
body { overflow-wrap: anywhere }

/* Gaps set the spacing here, so text needs no margins of its own. */
:where(li, .card, figure) :where(p, h3) { margin-block: 0 }

/* Each character has a color, by their place in the cast. */
.cast-0 { --who: #6cc2ff }
.cast-1 { --who: #ff85a8 }
.cast-2 { --who: #7fdc9c }
.cast-3 { --who: #c7a4ff }
.cast-4 { --who: #f2e273 }
.cast-5 { --who: #ff9f6b }

/* Every screen is as wide as the cutting room, so that a contest's links stay put between them. */
.shell > main.flow { max-width: 96rem; padding-block: 1rem }
.shell > main > section { border-top: 1px solid var(--border) }
@media (width >= 64rem) { .shell > header { padding-inline: max(2.5rem, 50% - 45.5rem) } }

.tiles {
  display: grid;
  grid-template-columns: repeat(auto-fill, minmax(min(20rem, 100%), 1fr));
  gap: 1rem;
  padding: 0;
  list-style: none;
}

/* A strip of film, with sprocket holes and a cell for each second. */
.strip {
  display: flex;
  gap: 2px;
  padding: 7px 2px;
  border-radius: 3px;
  background:
    repeating-linear-gradient(90deg, #0000 0 4px, #57504a 4px 8px) 0 2px / 100% 3px no-repeat,
    repeating-linear-gradient(90deg, #0000 0 4px, #57504a 4px 8px) 0 calc(100% - 2px) / 100% 3px no-repeat,
    #050404;
}

.cell {
  display: flex;
  flex: 1 1 0;
  align-items: center;
  justify-content: center;
  min-width: 0;
  height: 20px;
  border-radius: 2px;
  background: #443c33;
  transition: opacity 0.12s;
}

.score { color: var(--muted-foreground); font-size: 0.85rem; white-space: nowrap }
.score strong { color: var(--primary-text); font: 600 2.1rem/1 var(--font-heading); font-variant-numeric: lining-nums tabular-nums }

.account-link { display: flex; gap: 0.5rem; align-items: center; color: inherit; text-decoration: none }
.short-form { max-width: 30rem }

/* Forms that have rows to add and remove. */
dialog.roomy { width: 44rem; max-width: calc(100vw - 2rem) }
.form-rows { display: grid; gap: 0.6rem }
.form-row { display: flex; flex-wrap: wrap; gap: 0.6rem; align-items: start }
.form-row > :not(button) { flex: 1 1 7rem; min-width: 0 }
.form-row > .wider { flex: 2 1 16rem }
.form-row :is(input, select) { width: 100% }
.add-row { justify-self: start }
.clue-fields { display: grid; gap: 0.6rem; padding: 0.75rem; border-radius: var(--radius); background: var(--muted) }

.sign-in { width: 100%; max-width: 25rem; margin: 8vh auto 0; border-top: 3px solid var(--primary) }
.sign-in h1 { margin-bottom: 0.5rem }
.signed-out { visibility: hidden }
.sign-in-again { width: 26rem; border: 0; background: none; box-shadow: none }
.sign-in-again[open] { display: grid; gap: 1rem }
.sign-in-again > .row { order: -1 }
.sign-in-again::backdrop { background: var(--background) }
fieldset[name=code] { display: contents }
