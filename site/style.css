@import "stet/look";

/* An editor's blue pencil, on warm paper. */
@palette { color: #1f4e8c; gray: warm }

:root {
  --font-heading: "Iowan Old Style", Charter, "Palatino Linotype", Georgia, serif;
  --radius: 6px;
}

h1 { font-size: 2rem; line-height: 1.2 }
h2 { font-family: var(--font-heading); font-size: 1.35rem }
.alert { max-width: none }
.brand { font-family: var(--font-heading); font-size: 1.2rem }
.short-form { max-width: 40rem }
.short-form label > div, .short-form label [role="combobox"] { width: 100% }
.form-dialog { width: 36rem }
.note { max-width: 44rem; white-space: pre-line; overflow-wrap: anywhere }

.kicker {
  color: var(--muted-foreground);
  font-size: 0.72rem;
  font-weight: 600;
  letter-spacing: 0.07em;
  text-transform: uppercase;
}

.statement { font-family: var(--font-heading); font-weight: 400; overflow-wrap: anywhere }
h1.statement { max-width: 48rem; font-size: clamp(1.5rem, 4vw, 2rem); letter-spacing: -0.01em }
a.statement { display: block; color: inherit; font-size: 1.3rem; line-height: 1.3; text-decoration: none }
a.statement:hover { text-decoration: underline }
.claims > li { flex-wrap: wrap; padding-block: 1rem }
.claims > li > div { flex: 1 1 20rem }
.first-source { --gap: 1rem }
.steps h2 { display: flex; align-items: center; gap: 0.5rem }
.steps svg { color: var(--primary-text) }

.tiles { display: grid; grid-template-columns: repeat(auto-fill, minmax(min(26rem, 100%), 1fr)); gap: 1rem }
.tile { display: flex; flex-direction: column; gap: 1rem }
.tile > * { margin-block: 0 }
.tile > .actions { max-width: none; margin-top: auto }
.tile > figure { margin-block: auto }
.labeled { display: grid; gap: 0.4rem }
.unlisted .labeled > * { margin-block: 0 }
.unlisted ~ form { margin-top: 2rem }
main > .connection { margin-block: 2rem }
.set-aside { background: var(--muted) }

.about { display: grid; gap: 0.25rem; padding-bottom: 1rem; border-bottom: 1px solid var(--border) }
.request .byline { flex: 1 }
.request .contact { padding: 0.9rem; border-radius: var(--radius); background: var(--success-soft) }
.contact li { white-space: pre-line; overflow-wrap: anywhere }
.remark { padding-inline-start: 0.75rem; border-inline-start: 2px solid var(--border) }
.asker { display: block; overflow-wrap: anywhere }
.standing { display: flex; align-items: center; gap: 0.5rem; color: var(--success); font-weight: 500 }
.standing svg { flex: none }
.standing.broken { color: var(--destructive) }

.picker { display: grid; gap: 0.375rem }
.picker > span:first-child { font-weight: 500 }
.picker > .link { justify-self: start }

.namesakes { border-color: var(--warning) }
.namesakes > div { display: flex; flex-wrap: wrap; justify-content: space-between; align-items: center; gap: 0.5rem 1rem }

.badges { display: inline-flex; flex-wrap: wrap; gap: 0.35rem }
.locked { display: flex; align-items: center; gap: 0.5rem; color: var(--muted-foreground) }
.locked svg { flex: none }

.byline { display: flex; align-items: center; gap: 0.75rem; min-width: 0 }
.byline a { color: inherit; font-weight: 600; text-decoration: none }
.byline strong { font-weight: 600; overflow-wrap: anywhere }
.byline a:hover { text-decoration: underline }
.byline small { display: block; color: var(--muted-foreground); font-weight: 400 }
.byline .matched { color: inherit; overflow-wrap: anywhere }

.links { display: grid; gap: 0.6rem; padding: 0; list-style: none }
.links li { display: flex; align-items: center; gap: 0.5rem }
.links svg { flex: none; color: var(--muted-foreground) }

.welcome {
  display: grid;
  grid-template-columns: repeat(auto-fit, minmax(min(20rem, 100%), 1fr));
  place-content: center;
  align-items: center;
  gap: 2.5rem;
  max-width: 60rem;
  min-height: 90dvh;
  margin-inline: auto;
  padding: 1.5rem;
}

.welcome h1 { font-size: clamp(2rem, 5vw, 3.1rem); font-weight: 400; line-height: 1.1 }
.welcome .kicker { display: flex; align-items: center; gap: 0.5rem; color: var(--primary-text); font-size: 0.9rem }
.welcome .muted { font-size: 1.05rem }

.sign-in { width: 100%; max-width: 24rem; margin-inline: auto }
.signed-out { visibility: hidden }
.sign-in-again { width: 26rem; border: 0; background: none; box-shadow: none }
.sign-in-again[open] { display: grid; gap: 1rem }
.sign-in-again > .row { order: -1 }
.sign-in-again::backdrop { background: var(--background) }
fieldset[name=code] { display: contents }
