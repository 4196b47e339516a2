@import "stet/look";

/* Blue ink on warm paper. Red is kept for broken rules, and gold for the bonus. */
@palette { color: #33479b; gray: warm }

:root {
  --font-heading: "Iowan Old Style", "Palatino Linotype", Charter, Georgia, serif;
  --gold: light-dark(#96660a, #e9bd5a);
}

h1 { font-size: 2.1rem }
h1, h2, h3, .facts, .comparison { overflow-wrap: anywhere }  /* These show what people have typed. */
.account-link { display: flex; align-items: center; gap: .5rem; color: inherit; text-decoration: none }
.account-link .wide-only { max-width: 16vw; overflow: hidden; text-overflow: ellipsis; white-space: nowrap }
/* On a tablet, a setter's four links leave no room in the bar for their icons or the name. */
@media (48rem < width <= 62rem) { header:has(nav a:nth-child(4)) :is(nav svg, .wide-only) { display: none } }

.question { font-family: var(--font-heading); font-size: 1.15rem; color: var(--foreground) }
.patterns { display: grid; grid-template-columns: repeat(3, minmax(0, 8rem)) 1fr; gap: .35rem 0 }
.patterns figure { margin-inline-end: .5rem; padding: .3rem; border: 1px solid var(--border); border-radius: var(--radius); background: var(--card) }
.patterns figcaption { margin: 0; color: var(--foreground); font-weight: 600; text-align: center }
.patterns small { grid-column: 1 / -1 }
.note {
  max-width: 46rem;
  margin-top: 1.25rem;
  border-inline-start: 3px solid var(--border);
  color: var(--foreground);
  white-space: pre-line;
  overflow-wrap: anywhere;
}
.facts { display: flex; flex-wrap: wrap; gap: .35rem 1.5rem; padding: 0; list-style: none; color: var(--muted-foreground) }
.facts li { display: flex; align-items: center; gap: .4rem; margin: 0 }

.pair { display: grid; grid-template-columns: 1fr 1fr; gap: 1.5rem }
figure { margin: 0 }

/* Drawings sit on dotted paper. */
.paper {
  padding: .75rem;
  border-radius: var(--radius);
  background: radial-gradient(var(--border) 1px, transparent 1.3px) center / 1rem 1rem;
}

.feature { display: grid; gap: 1.5rem 3rem; align-items: center }
@media (min-width: 44rem) { .feature { grid-template-columns: 1fr 17rem; padding: 1.5rem 2rem } }
.feature h2 { font: 600 1.75rem/1.2 var(--font-heading) }
.feature .paper svg { max-width: 16rem; margin-inline: auto }
.how-it-works { --column-width: 14rem; margin-top: 2rem }
.how-it-works dt { display: flex; align-items: center; gap: .5rem; color: var(--primary-text); font-weight: 600 }
.how-it-works dd { margin: .25rem 0 0; color: var(--muted-foreground) }

.workbench { display: grid; margin-top: 1.25rem; gap: 1rem; align-items: start; grid-template-columns: minmax(0, 1fr) }
@media (min-width: 52rem) { .workbench { grid-template-columns: minmax(0, 1fr) 25rem } }
.sheet svg.board { max-width: 26rem; margin-inline: auto }
.verdict { max-width: none; display: flex; flex-wrap: wrap; align-items: baseline; justify-content: space-between; gap: 0 1rem }
.verdict strong { font: 600 1.6rem var(--font-heading) }
/* On a phone the pairs are below this, and mustn't move under a finger when a pattern is named. */
@media (max-width: 52rem) { .verdict.roomy { display: grid; align-content: start; justify-content: start; min-height: 6.25rem } }
.envelope .primary { width: 100% }
#broken-rule { margin: 0 }
.sealed { display: grid; grid-template-columns: 5.5rem 1fr; gap: 1rem; align-items: center }
.leftover { display: grid; grid-template-columns: 9rem 1fr; gap: 1rem; align-items: center; max-width: 28rem; margin-top: 2rem }

.stats, .results { margin-top: 2rem }
.results { display: grid; gap: 2rem 3rem; align-items: start; grid-template-columns: minmax(0, 1fr) }
@media (min-width: 64rem) { .results { grid-template-columns: 28rem minmax(0, 1fr) } }

/* These tables hold small numbers, so each column takes only the room that it needs. */
.scores table { width: 100%; min-width: 0 !important; table-layout: auto }
.scores :is(col, th) { width: auto !important }
.scores td { white-space: normal; overflow-wrap: anywhere }
@media (max-width: 40rem) {
  .scores :is(th, td) { padding-inline: .3rem }
  .scores th svg { display: none }
}

.gold { color: var(--gold) }
.place { display: inline-grid; place-items: center; min-width: 1.6rem; height: 1.6rem; border-radius: 1rem }
.place.first { background: var(--primary); color: var(--primary-foreground); font-weight: 600 }
tr:has(.me) { --row-background: color-mix(in srgb, var(--primary) 8%, var(--card)) }

.gallery { display: grid; grid-template-columns: repeat(auto-fill, minmax(10rem, 1fr)); gap: 1rem }
.tile {
  display: grid;
  align-content: start;
  gap: .25rem;
  padding: 1rem;
  border: 1px solid var(--border);
  border-radius: var(--radius);
  background: var(--card);
  color: inherit;
  text-decoration: none;
  overflow-wrap: anywhere;
}
:is(a, button).tile:hover { border-color: var(--ink, var(--primary-text)) }
.entry h2 { font-size: 1rem }
.unique { --ink: var(--gold) }
.comparison { width: 36rem }
:is(.comparison, .tile) .drawing { aspect-ratio: 5 / 6 }  /* as a shape's is, so that the captions line up */
.comparison figcaption { text-align: center }
.renumbering { display: flex; flex-wrap: wrap; gap: .4rem; padding: 0 }
.renumbering li { margin: 0; font-size: .9rem }

.loop-choices { display: grid; grid-template-columns: repeat(3, 1fr); gap: .5rem }
.pattern-editor { display: flex; flex-wrap: wrap; align-items: center; gap: .5rem 1rem }
.pattern-editor .pairs { flex: 3 1 13rem }
.pattern-editor .stack { flex: 2 1 9rem; --gap: .25rem }
.pattern-editor .paper svg { max-width: 11rem; margin-inline: auto }

.welcome {
  display: grid;
  grid-template-columns: repeat(auto-fit, minmax(min(20rem, 100%), 1fr));
  gap: 2rem 4rem;
  align-items: center;
  max-width: 62rem;
  min-height: 100dvh;
}

.sign-in { width: 100%; max-width: 24rem; margin-inline: auto }
.signed-out { visibility: hidden }
.sign-in-again { width: 26rem; border: 0; background: none; box-shadow: none }
.sign-in-again[open] { display: grid; gap: 1rem }
.sign-in-again > .row { order: -1 }
.sign-in-again::backdrop { background: var(--background) }
fieldset[name=code] { display: contents }
