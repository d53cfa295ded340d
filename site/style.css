@import "stet/look";

/* The red of a record label, on the warm paper of a lyric sheet. */
@palette { color: #b8402a; gray: warm }

:root {
  --font-heading: "Iowan Old Style", "Palatino Linotype", Charter, Georgia, serif;
  --font-size: 15px;
}

/* People type what's in these, and one long word would push the shares out of view. */
h1, p, .wrap { overflow-wrap: anywhere }

h1 { font-size: 2rem; line-height: 1.15 }
h2 { font: 700 1.3rem/1.25 var(--font-heading); letter-spacing: normal }
hgroup .badge { margin-inline-start: .35rem; vertical-align: baseline }

.brand {
  display: flex; align-items: center; gap: .5rem;
  font: 700 1.15rem var(--font-heading); color: var(--foreground); text-decoration: none;
}
main .brand svg { width: 1.6rem; height: 1.6rem; color: var(--primary-text) }
.account-link { display: flex; align-items: center; gap: .5rem; color: inherit; text-decoration: none }
.song-title { font: 600 1.05rem var(--font-heading) }
.alert, .total { max-width: none; margin-block: 0 }
.byline { display: block; color: var(--muted-foreground); font-weight: 400 }

.refusal { margin-block: 4rem }

/* Signing in */
.sign-in { width: 100%; max-width: 24rem; margin-inline: auto }
.signed-out { visibility: hidden }
.sign-in-again { width: 26rem; border: 0; background: none; box-shadow: none }
.sign-in-again[open] { display: grid; gap: 1rem }
.sign-in-again > .row { order: -1 }
.sign-in-again::backdrop { background: var(--background) }

/* A song */
.song-body { display: grid; grid-template-columns: minmax(0, 1fr) 19rem; gap: 2.5rem; align-items: start }
.song-body > .stack { --gap: 1.5rem }
.song-body aside h2 { font-size: 1.1rem; margin-bottom: .5rem }
.writers li { align-items: center }
.writers .avatar { background: oklch(.88 .07 var(--hue)); color: oklch(.35 .08 var(--hue)) }
.writers li > div { min-width: 0; overflow-wrap: anywhere }
.standing { display: grid; flex: none; justify-items: end }
.standing time { font-size: .8rem }

.steps { display: grid; grid-template-columns: repeat(3, 1fr); gap: .5rem; padding: 0; list-style: none }
.steps li { margin: 0; padding-top: .5rem; border-top: 4px solid var(--border); color: var(--muted-foreground) }
.steps .reached { border-color: var(--primary) }
.steps [aria-current] { color: var(--foreground); font-weight: 600 }

@media (max-width: 56rem) {
  .song-body { grid-template-columns: minmax(0, 1fr) }
}

/* Each writer's color comes from the --hue that their row or their wedge sets. */
.rating, .swatched, .wedge { --writer-color: oklch(.68 .14 var(--hue)) }
.swatched { display: flex; align-items: center; gap: .6rem; font-weight: 600; overflow-wrap: anywhere }
.swatched::before { content: ""; flex: none; border: .4rem solid var(--writer-color); border-radius: 50% }

/* Rating */
.fixed-share-list li > div, .fixed-share-list small { min-width: 0; white-space: normal }
.fixed-share-list .total { padding-bottom: 0; border-top: 1px solid var(--border) }
.rating { display: grid; grid-template-columns: 11rem 1fr 4.75rem 11.5rem; gap: .25rem 1rem; align-items: center }
.rating [type=range] { width: 100% }
.rating .gives { color: var(--muted-foreground); text-align: end; font-variant-numeric: tabular-nums }
.rating .field-error { order: 1; grid-column: 1 / -1 }
.with-note { align-items: center }
.with-note p { flex: 1 1 16rem; margin: 0; max-width: none; display: flex; align-items: center; gap: .5rem; font-size: .875rem }

@media (max-width: 68rem) {
  .rating { grid-template-columns: 1fr 5.75rem 4.75rem }
  .rating [type=range] { grid-column: 1 / 3 }
  .rating .gives { grid-area: 1 / 2 / 2 / 4 }
}

/* A split sheet */
.review { --gap: 1.25rem }
.shares { display: flex; flex-wrap: wrap; gap: 1.5rem 2.5rem; align-items: flex-start; justify-content: center }
.shares > div { flex: 1 1 20rem; min-width: 0 }
.share { font-size: 1.05rem }
.total { display: flex; justify-content: space-between; padding-block: .6rem }
.total strong { font-size: 1.05rem; font-variant-numeric: tabular-nums }

.record { flex: none; width: 15rem; height: auto; filter: drop-shadow(0 .4rem .6rem rgb(0 0 0 / .25)) }
.record .vinyl { fill: #1d1917; stroke: #4a423d; stroke-width: .5 }
.record .wedge { fill: var(--writer-color); stroke: #1d1917; stroke-width: .8; stroke-linejoin: round }
.record .groove { fill: none; stroke: rgb(0 0 0 / .16); stroke-width: .6 }
.record .paper { fill: #fbf5e9; stroke: #1d1917; stroke-width: 4 }
.record text { text-anchor: middle; fill: #1d1917 }
.record .figure { font: 700 20px var(--font-heading) }
.record .caption { font-size: 10px; fill: #5f564f }

/* A song's history */
.history { padding: 0; list-style: none }
.history li { margin: 0; padding: .25rem 0 .75rem 1rem; border-inline-start: 2px solid var(--border) }
.history li:first-child { border-color: var(--primary) }
.history h3 { font-size: 1rem }
.history p, .why p { margin-block: .25rem }
.history small { margin-inline-start: .25rem; color: var(--muted-foreground); font-weight: 400 }
.why { padding: .75rem 1.25rem; border-radius: var(--radius); background: var(--muted) }
.note {
  margin: .25rem 0; padding: 0; border: 0;
  font: italic 1.1rem/1.35 var(--font-heading); white-space: pre-line; overflow-wrap: anywhere;
}
.note::before { content: "“" }
.note::after { content: "”" }

/* Forms */
.short-form { max-width: 42rem }
form.card { align-content: start }
.picker { --gap: .4rem }
.fixed-share { gap: 1rem; min-width: 0; padding: 1rem; border: 1px solid var(--border); border-radius: var(--radius) }
.fixed-share legend { margin: 0; padding: 0 .4rem; font-weight: 600 }
.fixed-share .columns { --gap: 1rem; --column-width: 10rem }

/* The first screen */
.to-do { display: grid; grid-template-columns: repeat(auto-fill, minmax(17rem, 1fr)); gap: 1rem; padding: 0 0 1rem; list-style: none }
.to-do li { margin: 0 }
.to-do .card {
  display: flex; flex-direction: column; gap: .2rem; height: 100%;
  border-top: 4px solid var(--primary); color: inherit; text-decoration: none;
}
.to-do .card:hover { border-color: var(--primary) }
.to-do .song-title { font-size: 1.3rem; overflow-wrap: anywhere }
.next-step { display: flex; align-items: center; gap: .4rem; margin-top: auto; padding-top: .75rem; color: var(--primary-text) }

/* A sheet as a document */
.document { --gap: 1.5rem; padding: clamp(1rem, 4vw, 3rem) }
.document small { overflow-wrap: anywhere }
.document .wrap { min-width: 6rem }
.accepted { white-space: nowrap }
.eyebrow { color: var(--primary-text); font-size: .8rem; font-weight: 700; letter-spacing: .1em; text-transform: uppercase }

@media print {
  .off-paper, .shell > header { display: none }
  .document { padding: 0; border: 0 }
  .total { padding-inline: .4rem }
}

/* The welcome, and how it works */
.hero { display: flex; flex-wrap: wrap; align-items: center; gap: 2rem 4rem; padding-block: 1rem 2rem }
.hero hgroup { flex: 1 1 22rem }
.hero h1 { font-size: clamp(2.25rem, 6vw, 4rem); line-height: 1.05 }
.hero hgroup p { max-width: 32rem; margin-top: 1rem; font-size: 1.2rem }
.explainer, .explainer .columns { --gap: 2rem }
.example { align-items: center; padding: clamp(1rem, 3vw, 2rem) }
.example .stack { --gap: .75rem }
.example-row { display: grid; grid-template-columns: 5rem 1fr 4rem; gap: 1rem; align-items: center; min-height: 2rem }
.example-row input { width: 100% }
.example-row .share { text-align: end; font-variant-numeric: tabular-nums }
