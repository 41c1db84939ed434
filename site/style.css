@import "stet/look";

@palette { color: #c22741; gray: warm }

:root {
  --font-heading: "Iowan Old Style", "Palatino Linotype", Palatino, Georgia, serif;
  --radius: 10px;
  --cream: #fff8ec;
  --pine: #17453f;
  --berry: #c22741;
}

body { background: var(--cream) }

.shop {
  display: grid;
  grid-template: auto minmax(0, 1fr) / minmax(0, 1fr);
  gap: 0.75rem;
  height: 100dvh;
  min-height: 38rem;
  max-width: 110rem;
  margin-inline: auto;
  padding: 0.75rem 1.25rem 1.25rem;
}

.shop > header { display: flex; align-items: center; gap: 0.5rem 0.75rem }
.shop h1 { margin: 0; color: var(--pine); font-size: 1.6rem; white-space: nowrap }

.shelf { margin-inline-start: auto; gap: 0.25rem; border: 0; box-shadow: none }

.shelf [role="tab"] {
  display: grid;
  grid-template-columns: auto auto;
  gap: 0 0.45rem;
  justify-items: start;
  height: auto;
  margin: 0;
  padding: 0.35rem 0.7rem;
  border: 0;
  border-radius: 10px;
  box-shadow: none;
  color: var(--pine);
  line-height: 1.2;
}

.shelf [aria-selected="true"] { background: #d5ebe4 }
.shelf svg { grid-row: span 2; width: 25px; height: 35px; fill: #d9962b; shape-rendering: crispEdges }
.shelf svg:not(:has(rect)) { fill: none; color: #d9962b; shape-rendering: auto }
.stars, .sum { color: #a86f00; white-space: nowrap }

.room { display: flex; flex-direction: column; gap: 0.75rem; padding: 0 }

.lost-work { display: flex; align-items: center; justify-content: space-between; gap: 0.75rem; padding-block: 0.4rem }
.lost-work p { margin: 0 }
.lost-work button { flex: none }

.order-book { display: flex; flex-wrap: wrap; align-items: center; gap: 0.5rem 1.25rem; color: var(--pine) }
.order-book p { margin: 0 }
.order-book form, .order-book label { display: flex; flex-direction: row; align-items: center; gap: 0.5rem; margin: 0 }
.order-book input { width: 4rem }
.order-book .best .stars { font-size: 1.2rem }
.order-book .next { margin-inline-start: auto }

.floor {
  flex: 1;
  min-height: 0;
  display: grid;
  grid-template: minmax(0, 1fr) / minmax(0, 1fr) clamp(21rem, 33%, 32rem);
  gap: 1.25rem;
}

/* The counter holds the stage, under the shop's awning. */
.counter {
  position: relative;
  display: grid;
  grid-template: minmax(0, 1fr) auto / minmax(0, 1fr);
  /* At the least zoom the toy is in the stage's middle half. So on a very short screen, three
     quarters of the stage have to fit above the advice, which takes 4.75rem there and 5.25rem here. */
  max-height: calc((100svh - 4.75rem) * 4 / 3 + 5.25rem);
  overflow: hidden;
  border-radius: 16px;
  background: radial-gradient(circle at 50% 45%, #eef8f3, #c5e4dc 60%, #a6d2ca);
}

.awning {
  position: absolute;
  inset: 0 0 auto;
  z-index: 1;
  height: 26px;
  pointer-events: none;
  background: repeating-linear-gradient(90deg, var(--pine) 0 36px, #fff 36px 72px);
  mask: radial-gradient(18px 14px at 18px 12px, #000 96%, #0000) 0 0 / 36px 26px, linear-gradient(#000 12px, #0000 0);
}

.window { position: relative }
canvas { position: absolute; inset: 0; width: 100%; height: 100%; border-radius: inherit; outline-offset: -3px }
#stage { touch-action: none; cursor: grab }
#stage.aimed, #mat.aimed { cursor: pointer }
#mat.cutting { touch-action: none; cursor: crosshair }

.counts {
  position: absolute;
  inset: 2.75rem auto auto 1.25rem;
  display: grid;
  gap: 0.7rem;
  margin: 0;
  color: var(--pine);
  pointer-events: none;
}

.counts > div { display: block }
.counts dt { color: inherit; font-size: 0.8rem }
.counts dd { margin: 0; font: 700 1.7rem/1.1 var(--font-heading) }
.counts > :first-child dd { font-size: 2.8rem }
.counts small { color: inherit; font: 400 0.85rem var(--font-sans) }

.corner { position: absolute; inset: 2.6rem 0.75rem auto auto; background: rgb(255 255 255 / 0.85); color: var(--pine) }

.advice {
  display: flex;
  align-items: center;
  justify-content: center;
  gap: 0.75rem;
  min-height: 4.5rem;
  margin: 0 0.75rem 0.75rem;
  padding: 0.5rem 1.1rem;
  border-radius: 12px;
  background: rgb(255 255 255 / 0.85);
  color: var(--pine);
  font-size: 1rem;
}

#stage, .advice { scroll-margin-block: 0.25rem }
.advice p { margin: 0; text-align: center; text-wrap: balance }
.advice > svg, .advice button { flex: none }
.advice.warns { background: #ffe9d2; color: #7d3200 }

/* The bench holds the tools and the cutting mat. */
.bench { display: flex; flex-direction: column; gap: 0.6rem }
.bench h2 { margin: 0; color: var(--pine); font: 700 1.5rem var(--font-heading) }
.bench hgroup p { margin: 0.1rem 0 0 }

.tools { display: grid; grid-template-columns: repeat(3, 1fr); gap: 0.5rem }
.tools button { min-height: 3rem; font-size: 1.05rem }
.tools [aria-pressed="true"] { border-color: var(--berry); background: var(--berry); color: #fff }

.mat {
  flex: 1;
  display: grid;
  grid-template-rows: minmax(0, 1fr) 3.5rem;
  overflow: hidden;
  border-radius: 16px;
  background: #1f5a51;
}

.mat footer { display: flex; align-items: center; justify-content: center; gap: 1rem; padding-inline: 0.75rem; background: var(--pine); color: #fff }
.legend { display: flex; flex-wrap: wrap; gap: 0 1rem }
.mat footer span { display: inline-flex; align-items: center; gap: 0.4rem; font-size: 0.85rem }
.mat footer button { flex: none; background: var(--cream); color: var(--pine) }
.mat i { width: 0.9rem; height: 0.9rem; border: 1px solid #fff; border-radius: 3px }
.mat .loose { box-shadow: inset 0 0 0 1rem rgb(255 252 245 / 0.72) }

.actions { display: flex; flex-wrap: wrap; justify-content: space-between }
.actions button { padding-inline: 0.5rem }

/* The finale. */
.gift-tag {
  position: absolute;
  inset: 3.6rem 1.1rem auto auto;
  padding: 1.7rem 1rem 1rem;
  border-radius: 2.5rem 2.5rem 8px 8px;
  background: var(--cream);
  box-shadow: 0 6px 18px rgb(20 60 60 / 0.25);
  color: var(--pine);
  text-align: center;
  transform-origin: 50% -3rem;
  animation: swing-in 0.9s ease-out;
}

.gift-tag::before {
  content: "";
  position: absolute;
  inset: -3.6rem auto auto calc(50% - 6px);
  width: 12px;
  height: 4.9rem;
  background:
    linear-gradient(var(--berry) 0 0) top / 2px calc(100% - 6px) no-repeat,
    radial-gradient(circle, #a6d2ca 5px, #0000 6px) bottom / 12px 12px no-repeat;
}

.gift-tag h2 { margin: 0; color: var(--berry); font: 700 1.7rem var(--font-heading) }
.gift-tag ul { margin: 0.4rem 0 0.7rem; padding: 0; list-style: none; text-align: start; font-size: 0.85rem }
.gift-tag li span { font-size: 1.1rem }
.gift-tag .earned span { color: #d99400 }

.confetti { position: absolute; inset: 0; overflow: hidden; pointer-events: none }
.confetti i { position: absolute; top: -1.5rem; width: 8px; height: 14px; animation: fall linear }

@keyframes swing-in { from { rotate: -50deg; opacity: 0 } 60% { rotate: 6deg; opacity: 1 } }
@keyframes fall { to { transform: translate(3rem, 100vh) rotate3d(1, 1, 1, 900deg) } }

@media (prefers-reduced-motion: reduce) {
  .gift-tag { animation: none }
  .confetti { display: none }
}

.help h2 { outline: none; font: 700 1.5rem var(--font-heading) }
.help li + li { margin-top: 0.5rem }

/* On a narrower window, the shelf's names are left to screen readers. */
@media (max-width: 74rem) {
  .shelf [role="tab"] { position: relative; grid-template-columns: auto; justify-items: center; padding-block: 0.2rem }
  .shelf svg { grid-row: auto; height: 28px }
  .shelf .name { position: absolute; width: 1px; overflow: hidden; clip-path: inset(50%) }
}

/* On the shortest screens, the figures close up to stay above the advice. */
@media (max-height: 19rem) {
  .counts { top: 1.75rem; gap: 0 }
}

/* On a phone, the bench goes below the counter, but its heading goes above. */
@media (max-width: 54rem) {
  .shop { height: auto; gap: 0.5rem; padding: 0.4rem 0.6rem 1rem }
  .shop > header { flex-wrap: wrap; justify-content: space-between; row-gap: 0.1rem }
  .shop h1 { font-size: 1.35rem }
  .shelf { order: 1; width: 100% }
  .shelf [role="tab"] { flex: 1; padding-inline: 0 }
  .order-book { justify-content: space-between; column-gap: 0.5rem }
  .order-book [role="alert"] { order: 1; width: 100% }
  .floor { grid-template: none / minmax(0, 1fr); gap: 0.6rem }

  .counter { grid-template-rows: auto min(85vw, 60svh) auto auto; max-height: none }
  .counts { position: static; order: -1; display: flex; justify-content: space-between; gap: 0.3rem; padding: 2rem 0.75rem 0 }
  .counts dt { font-size: 0.7rem }
  .counts dd, .counts > :first-child dd { font-size: 1.3rem }
  .corner { position: static; justify-self: center; margin-bottom: 0.4rem }
  .advice { min-height: 4.9rem; margin: 0 0.4rem 0.4rem; padding: 0.3rem 0.7rem; font-size: 0.875rem }

  .gift-tag { position: static; order: 1; margin: 0 0.4rem 0.4rem; padding: 0.6rem; border-radius: 12px; animation: none }
  .gift-tag::before { display: none }
  .gift-tag ul { width: fit-content; margin-inline: auto }

  .bench { display: contents }
  .bench hgroup { order: -1 }
  .mat { flex: none; grid-template-rows: min(92vw, 75svh) 3.5rem }
}
