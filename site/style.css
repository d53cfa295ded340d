@import "stet/look";

/* The red of a record label, on the warm paper of a lyric sheet. */
@palette { color: #b8402a; gray: warm }

:root {
  --font-heading: "Iowan Old Style", "Palatino Linotype", Charter, Georgia, serif;
  --font-size: 15px;
}

h1 { font-size: 2rem; line-height: 1.15; overflow-wrap: anywhere }
h2 { font-size: 1.25rem }

.brand {
  display: flex; align-items: center; gap: .5rem;
  font: 700 1.15rem var(--font-heading); color: var(--foreground); text-decoration: none;
}
.brand svg { width: 1.5rem; height: 1.5rem; color: var(--primary-text) }
.account-link { display: flex; align-items: center; gap: .5rem; color: inherit; text-decoration: none }
.song-title { font: 600 1.05rem var(--font-heading) }
.byline { display: block; color: var(--muted-foreground); font-weight: 400 }

/* Signing in */
.sign-in { width: 100%; max-width: 24rem; margin-inline: auto }
.signed-out { visibility: hidden }
.sign-in-again { width: 26rem; border: 0; background: none; box-shadow: none }
.sign-in-again[open] { display: grid; gap: 1rem }
.sign-in-again > .row { order: -1 }
.sign-in-again::backdrop { background: var(--background) }
fieldset[name=code] { display: contents }
