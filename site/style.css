@import "stet/look";

@palette { color: #c22741; gray: warm }

:root {
  --font-heading: "Iowan Old Style", "Palatino Linotype", Palatino, Georgia, serif;
  --radius: 10px;
  --cream: #fff8ec;
  --pine: #17453f;
  --berry: #c22741;
}

body { background: var(--cream) }

.shop {
  display: grid;
  grid-template: auto minmax(0, 1fr) / minmax(0, 1fr);
  gap: 0.75rem;
  height: 100dvh;
  min-height: 38rem;
  max-width: 110rem;
  margin-inline: auto;
  padding: 0.75rem 1.25rem 1.25rem;
}

.shop > header { display: flex; align-items: center; gap: 0.5rem 0.75rem }
.shop h1 { margin: 0; color: var(--pine); font-size: 1.6rem; white-space: nowrap }

.shop > main {
  display: grid;
  grid-template: minmax(0, 1fr) / minmax(0, 1fr) clamp(21rem, 33%, 32rem);
  gap: 1.25rem;
}

/* The counter holds the stage, under the shop's awning. */
.counter {
  position: relative;
  display: grid;
  grid-template: minmax(0, 1fr) / minmax(0, 1fr);
  overflow: hidden;
  border-radius: 16px;
  background: radial-gradient(circle at 50% 45%, #eef8f3, #c5e4dc 60%, #a6d2ca);
}

.counter::before {
  content: "";
  position: absolute;
  inset: 0 0 auto;
  z-index: 1;
  height: 26px;
  pointer-events: none;
  background: repeating-linear-gradient(90deg, var(--pine) 0 36px, #fff 36px 72px);
  mask: radial-gradient(18px 14px at 18px 12px, #000 96%, #0000) 0 0 / 36px 26px, linear-gradient(#000 12px, #0000 0);
}

.window, .mat { position: relative }
canvas { position: absolute; inset: 0; width: 100%; height: 100%; border-radius: inherit; outline-offset: -3px }
#stage { touch-action: none; cursor: grab }

.counts {
  position: absolute;
  inset: 2.75rem auto auto 1.25rem;
  display: grid;
  gap: 0.7rem;
  margin: 0;
  color: var(--pine);
  pointer-events: none;
}

.counts > div { display: block }
.counts dt { color: inherit; font-size: 0.8rem }
.counts dd { margin: 0; font: 700 1.7rem/1.1 var(--font-heading) }
.counts > :first-child dd { font-size: 2.8rem }
.counts small { color: inherit; font: 400 0.85rem var(--font-sans) }

/* The bench holds the tools and the cutting mat. */
.bench { display: flex; flex-direction: column; gap: 0.6rem }
.mat { flex: 1; border-radius: 16px; background: var(--pine) }
