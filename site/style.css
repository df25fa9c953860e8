@import "stet/look";

/* An editor's blue pencil, on warm paper. */
@palette { color: #1f4e8c; gray: warm }

:root {
  --font-heading: "Iowan Old Style", Charter, "Palatino Linotype", Georgia, serif;
  --radius: 6px;
}

h1 { font-size: 2rem; line-height: 1.2 }
h2 { font-size: 1.3rem }
.brand { font-family: var(--font-heading); font-size: 1.2rem }
.short-form { max-width: 40rem }

.sign-in { width: 100%; max-width: 24rem; margin-inline: auto }
.signed-out { visibility: hidden }
.sign-in-again { width: 26rem; border: 0; background: none; box-shadow: none }
.sign-in-again[open] { display: grid; gap: 1rem }
.sign-in-again > .row { order: -1 }
.sign-in-again::backdrop { background: var(--background) }
fieldset[name=code] { display: contents }
