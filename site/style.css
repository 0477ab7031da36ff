@import "stet/look";

@palette { color: #0b6e75; gray: warm }

:root {
  --radius: 12px;
  --font-heading: "Iowan Old Style", Georgia, "Liberation Serif", serif;
  --sea: light-dark(#0b6e75, #17838b);
  --sun: #f7c04a;
  --on-sun: #3d2a00;
  --coral: light-dark(#d4553a, #f08a72);
  --sand: light-dark(#fff4dc, #2c2618);
  --shallows: light-dark(#dcf1ef, #14302f);
}

h1 { font-size: clamp(1.6rem, 4vw, 2.2rem) }
main { overflow-wrap: break-word }
main > section { margin-top: 1.75rem; padding-top: 0; border-top: 0 }
.brand { font-family: var(--font-heading); font-size: 1.15rem }
.brand svg { color: var(--sun); background: var(--sea) }
.pair { display: grid; grid-template-columns: repeat(auto-fit, minmax(8.5rem, 1fr)); gap: 1rem }

/* The board */
.sunrise {
  padding: clamp(1rem, 4vw, 2.5rem);
  border-radius: calc(var(--radius) * 1.5);
  background:
    radial-gradient(circle at 96% 0, var(--sun) min(9vw, 6rem), transparent calc(min(9vw, 6rem) + 1px)),
    linear-gradient(70deg, var(--shallows), var(--sand) 70%);
}
.search { display: flex; flex-wrap: wrap; gap: 0.75rem; max-width: 48rem }
.search > * { flex: 1 1 8.5rem }
.search > :first-child { flex: 2 1 17rem }
.cards { display: grid; grid-template-columns: repeat(auto-fill, minmax(min(19rem, 100%), 1fr)); gap: 1rem; padding: 0 }
.room-card { position: relative; display: grid; grid-template: 1fr / minmax(0, 1fr); gap: 0.9rem; margin: 0 }
.room-card:hover { border-color: var(--primary) }
.room-card h2 { margin-bottom: 0.5rem; font-size: 1.3rem }
.room-card h2 a { color: inherit; text-decoration: none }
.room-card h2 a::after { content: ""; position: absolute; inset: 0; z-index: 1 }
.room-card p { display: flex; align-items: center; gap: 0.4rem; margin: 0.2rem 0 0 }

/* Drawings along the dates */
.track { position: relative }
.stretch { position: absolute; top: 0; bottom: 0; container-type: inline-size }
.free-nights { height: 0.6rem; border-radius: 1rem; background: var(--border) }
.free-nights .stretch { border-radius: 1rem; background: var(--sun) }
.month-axis { height: 1.1rem; margin-top: 0.25rem; font-size: 0.75rem; color: var(--muted-foreground) }
.month-axis .stretch { border-left: 1px solid var(--border); text-indent: 0.2rem }
@container (width < 1.6rem) { .stretch > span { display: none } }

/* A room's listing */
.facts span { padding: 0.2rem 0.75rem; border-radius: 1rem; background: var(--card) }
.room-columns { display: grid; grid-template-columns: minmax(0, 1fr); gap: 1rem; align-items: start }
@media (min-width: 50rem) { .room-columns { grid-template-columns: minmax(0, 1fr) 23rem } }
.months { display: grid; grid-template-columns: repeat(auto-fill, minmax(13rem, 1fr)); gap: 1.25rem }
.days { display: grid; grid-template-columns: repeat(7, minmax(0, 1fr)); gap: 2px; margin-top: 0.4rem; text-align: center }
.days small { font-size: 0.7rem; color: var(--muted-foreground) }
.days button { justify-content: center; height: 2.1rem; padding: 0; border-radius: 6px; text-align: center; opacity: 1 }
.days button:enabled:hover { box-shadow: inset 0 0 0 2px var(--sea) }
.night-free { background: color-mix(in srgb, var(--sun) 32%, var(--card)) }
.night-taken { background: var(--border); color: var(--muted-foreground); text-decoration: line-through }
.night-cleaning { border: 1px dashed var(--muted-foreground); color: var(--muted-foreground) }
.night-closed:disabled { color: color-mix(in srgb, var(--muted-foreground) 55%, transparent) }
.night-free.is-between { background: color-mix(in srgb, var(--sea) 28%, var(--card)) }
.days button[aria-pressed="true"] { background: var(--sea); color: white }
.quote { padding: 0.6rem 0.8rem; border-radius: 8px; background: var(--shallows) }
.quote p { margin: 0 }

/* A seeker's offers */
.offer-card { margin: 0; --gap: 0.6rem }
.offer-card .price { font-family: var(--font-heading); font-size: 1.6rem }
.offer-card p { margin: 0.2rem 0 0 }
.offer-card .answers { margin-top: auto }

/* A tenant's plan */
.accepted { background: var(--sea); color: white }
.suggested { background: var(--sun); color: var(--on-sun) }
/* Figures that are side by side share their rows, so they stay level if one label wraps. */
.stats > div { display: grid; grid-row: span 2; grid-template-rows: subgrid; row-gap: 0 }
@media (max-width: 30rem) { .stats > :first-child { grid-column: 1 / -1 } }
.shortfall { color: var(--coral) }
.offers small { display: block; color: var(--muted-foreground); font-weight: normal }
/* Until there's room for every column, this keeps the table narrow enough to be drawn as cards. */
@media (max-width: 70rem) { .offers { max-width: 32rem } }
.guest, .note { overflow-wrap: anywhere }
.note { white-space: pre-line }
.answers { display: flex; gap: 0.4rem }
.offers .alert { margin: 0.4rem 0 0; padding: 0.4rem 0.6rem; font-size: 0.875rem; font-weight: normal; overflow-wrap: anywhere }
.undo small { margin-top: 0.25rem }

/* Counter-offers */
.counter, .tip { display: grid; gap: 0.3rem; padding: 0.6rem 0.8rem; border-radius: 8px; background: var(--shallows); text-align: start; white-space: normal }
.tip { margin-bottom: 0.4rem; background: var(--sand) }
:is(.counter, .tip) :is(p, ul, li) { margin: 0; font-size: 0.875rem }
:is(.counter, .tip) button:not(.primary) { background: var(--card) }
.countering :is(.counter, .tip) { min-width: 13rem }
.counter ul { padding-inline-start: 1.1rem; list-style: disc }

/* A plan's charts */
.charts { display: grid; grid-template-columns: minmax(0, 1fr); gap: 2rem; margin-block: 1.5rem 2rem }
.charts figure { margin: 0; --gap: 0.75rem }
.uncovered {
  --stripe: color-mix(in srgb, var(--coral) 40%, transparent);
  background: repeating-linear-gradient(135deg, var(--stripe) 0 1.5px, transparent 2px 6px)
    color-mix(in srgb, var(--coral) 8%, transparent);
}
.legend { display: flex; flex-wrap: wrap; gap: 0.25rem 1.25rem; padding: 0; font-size: 0.875rem }
.legend li { display: flex; align-items: center; gap: 0.4rem; margin: 0 }
.legend i { width: 0.9rem; height: 0.9rem; border-radius: 4px }
.rent-bar { position: relative; display: flex; height: 1.75rem; border-radius: 8px; overflow: hidden }
.rent-bar > div { transition: width 0.3s }
.rent-mark { position: absolute; inset-block: 0; width: 0.5rem; border-left: 2px dashed var(--on-sun) }
.nightly { height: 10rem; border-bottom: 1px solid var(--muted-foreground) }
.nightly .stretch { top: auto; min-height: 3px }
.rent-line { z-index: 1; border-top: 2px dashed var(--coral); pointer-events: none }
.offer-block { display: flex; align-items: center; overflow: hidden; font-size: 0.85rem; white-space: nowrap }
.offer-block > span { max-width: 90%; overflow: hidden; text-overflow: ellipsis }
.nightly .offer-block { flex-direction: column; justify-content: end; border-radius: 8px 8px 0 0; outline: 1px solid var(--card) }
.nightly .offer-block > strong { margin-bottom: 0.3rem }
.lanes { display: grid; gap: 0.3rem }
.lane { height: 1.6rem }
.lane .offer-block { justify-content: center; gap: 0.4rem; border: 1px solid var(--border); border-radius: 6px; background: var(--muted) }
@container (width < 3rem) { .offer-block > * { display: none } }
.too-low-to-label > * { display: none }

/* Signing in */
.welcome { display: grid; gap: 2rem; align-content: center; align-items: center; max-width: 68rem; min-height: 100dvh; margin-inline: auto; padding: 1rem }
@media (min-width: 50rem) { .welcome { grid-template-columns: 1fr 24rem } }
.welcome .sunrise { --gap: 1.5rem; font-size: 1.05rem }
.welcome h1 { font-size: clamp(1.8rem, 4vw, 2.7rem) }
.welcome ul { display: grid; gap: 0.6rem; padding: 0 }
.welcome li { display: flex; align-items: center; gap: 0.6rem }
.welcome li svg { flex: none; color: var(--primary-text) }
.sample-plan { display: grid; grid-template-columns: 3fr 5fr 3fr; gap: 0.6rem; align-items: end; border-bottom: 2px solid var(--sea) }
.sample-plan div { display: grid; place-content: center; height: 6rem; border-radius: 8px 8px 0 0; text-align: center }
.sample-plan div:nth-child(2) { height: 4.5rem }
.sample-plan div:nth-child(3) { height: 8rem }
.sign-in { width: 100%; max-width: 24rem; margin-inline: auto }
.signed-out { visibility: hidden }
.sign-in-again { width: 26rem; border: 0; background: none; box-shadow: none }
.sign-in-again[open] { display: grid; gap: 1rem }
.sign-in-again > .row { order: -1 }
.sign-in-again::backdrop { background: var(--background) }
fieldset[name=code] { display: contents }
