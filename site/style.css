@import "stet/look";

/* The red of a record label, on the warm paper of a lyric sheet. */
@palette { color: #b8402a; gray: warm }

:root {
  --font-heading: "Iowan Old Style", "Palatino Linotype", Charter, Georgia, serif;
  --font-size: 15px;
}

h1 { font-size: 2rem; line-height: 1.15; overflow-wrap: anywhere }
h2 { font-size: 1.25rem }

.brand {
  display: flex; align-items: center; gap: .5rem;
  font: 700 1.15rem var(--font-heading); color: var(--foreground); text-decoration: none;
}
.brand svg { width: 1.5rem; height: 1.5rem; color: var(--primary-text) }
.account-link { display: flex; align-items: center; gap: .5rem; color: inherit; text-decoration: none }
.song-title { font: 600 1.05rem var(--font-heading) }
.byline { display: block; color: var(--muted-foreground); font-weight: 400 }

/* Signing in */
.sign-in { width: 100%; max-width: 24rem; margin-inline: auto }
.signed-out { visibility: hidden }
.sign-in-again { width: 26rem; border: 0; background: none; box-shadow: none }
.sign-in-again[open] { display: grid; gap: 1rem }
.sign-in-again > .row { order: -1 }
.sign-in-again::backdrop { background: var(--background) }
fieldset[name=code] { display: contents }

/* A song */
.song-body { display: grid; grid-template-columns: minmax(0, 1fr) 19rem; gap: 2.5rem; align-items: start }
.song-body > .stack { --gap: 1.5rem }
.song-body aside h2 { font-size: 1.1rem; margin-bottom: .5rem }
.writers li > div { min-width: 0; overflow-wrap: anywhere }

.steps { display: grid; grid-template-columns: repeat(3, 1fr); gap: .5rem; padding: 0; list-style: none }
.steps li { margin: 0; padding-top: .5rem; border-top: 4px solid var(--border); color: var(--muted-foreground) }
.steps .reached { border-color: var(--primary) }
.steps [aria-current] { color: var(--foreground); font-weight: 600 }

@media (max-width: 56rem) {
  .song-body { grid-template-columns: minmax(0, 1fr) }
}
