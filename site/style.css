@import "stet/look";

/* The amber of a projector's lamp, in a dark room. */
@palette { color: #f0b24a; gray: warm }

:root { --font-heading: "Iowan Old Style", Charter, Georgia, "Liberation Serif", serif }
body { overflow-wrap: anywhere }

.account-link { display: flex; gap: 0.5rem; align-items: center; color: inherit; text-decoration: none }
.short-form { max-width: 30rem }

.sign-in { width: 100%; max-width: 24rem; margin-inline: auto }
.signed-out { visibility: hidden }
.sign-in-again { width: 26rem; border: 0; background: none; box-shadow: none }
.sign-in-again[open] { display: grid; gap: 1rem }
.sign-in-again > .row { order: -1 }
.sign-in-again::backdrop { background: var(--background) }
fieldset[name=code] { display: contents }
