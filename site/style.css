@import "stet/look";

@palette { color: #a52845; gray: warm }

:root {
  --background: light-dark(#fbf7ef, #141210);
  --radius: 10px;
  --font-sans: "Helvetica Neue", Arial, sans-serif;
  --font-heading: Georgia, "Liberation Serif", serif;
}

main {
  box-sizing: content-box;
  max-width: 1200px;
  margin-inline: auto;
  padding: 1rem clamp(0.6rem, 2vw, 1.5rem) 4rem;
}

h1, h2, p { margin: 0 }
h1, h2 { font-family: var(--font-heading); font-weight: 400; color: #43342a }
h1 { font-size: 2.1rem; font-style: italic }
h2 { font-size: 1.4rem }

.masthead {
  display: flex;
  flex-wrap: wrap;
  align-items: baseline;
  gap: 0.1rem 1.25rem;
  margin-bottom: 0.75rem;
}

.masthead p { color: var(--muted-foreground) }
.unreadable { margin-bottom: 0.75rem }

.stage { position: relative; user-select: none }
.stage canvas { touch-action: pan-y pinch-zoom; display: block; width: 100%; border-radius: 16px; box-shadow: 0 0 0 1px #43342a1f }

.workbench {
  display: grid;
  grid-template-columns: minmax(0, 5fr) minmax(0, 6fr);
  align-items: start;
  gap: 1.25rem;
  margin-top: 1.5rem;
}

.workbench > div { display: flex; flex-direction: column; gap: 1.25rem }

/* A shortage stays in sight while the yarn and the gauge are changed to mend it. */
.workbench > div:has(.remedies) { position: sticky; top: 1rem }

@media (max-width: 900px) {
  .workbench { grid-template-columns: minmax(0, 1fr) }
}

.panel {
  display: flex;
  flex-direction: column;
  gap: 0.7rem;
  padding: clamp(0.8rem, 2vw, 1.25rem);
  border-radius: 16px;
  background: #fffdf9;
  box-shadow: 0 0 0 1px #43342a1f;
}

.panel > header {
  display: flex;
  flex-wrap: wrap;
  align-items: center;
  justify-content: space-between;
  gap: 0.5rem;
}

.panel small { color: var(--muted-foreground) }
.panel textarea { width: 100%; height: 8.5rem; field-sizing: fixed; font-family: ui-monospace, monospace }

.panel th, .panel td { background: #fffdf9 }
.pattern tr:has(.next-row) td { background: #f9ecdf }

@media (max-width: 480px) {
  .panel th, .panel td { padding-inline: 0.2rem; font-size: 0.78rem; white-space: normal }

  /* Row is set to the right and Day to the left, so they'd meet. */
  .pattern tr > :nth-child(2) { padding-inline-start: 1.25rem }
}

.findings { margin: 0; padding: 0; list-style: none }
.findings li:first-child, .verdict { font-weight: 600 }

.strip { width: 100%; height: 3.5rem; border-radius: 8px; shape-rendering: crispEdges }

.swatch { display: inline-flex; align-items: center; gap: 0.5rem }
.swatch i { flex: none; width: 1rem; height: 1rem; border-radius: 50%; box-shadow: inset 0 0 0 1px #0003 }

.yarns { gap: 0.3rem }
.yarns > li { padding: 0; border: 0; background: none; box-shadow: none }

.yarn {
  display: grid;
  flex: 1;
  grid-template-columns: 2.25rem minmax(0, 1fr) 6.25rem auto;
  align-items: center;
  gap: 0.4rem;
}

.yarn input, .gauge input, .fringe input { width: 100%; min-width: 0 }
.yarn .input input { text-align: end }
.knitted-rows input, .fringe .input { width: 7rem }

.pins { display: grid; gap: 0.3rem; margin: 0; padding: 0; list-style: none }
.pins li { display: flex; align-items: center; gap: 0.4rem }
.pins .swatch { flex: 1; min-width: 0; overflow-wrap: anywhere }
.pins input { flex: none; width: 4.75rem; text-align: end }

.gauge { display: grid; grid-template-columns: repeat(3, minmax(0, 1fr)); align-items: end; gap: 0.6rem }

.sign { position: absolute; inset: 8% 0 auto; display: grid; justify-items: center; gap: 0.6rem }
.sign strong { font: italic 2rem var(--font-heading); color: #43342a; text-align: center }

.controls {
  display: flex;
  flex-flow: row wrap;
  align-items: center;
  gap: 0.5rem 0.9rem;
  margin: 0.6rem 0 0;
  padding: 0;
  border: 0;
}

.progress { flex: 1 1 16rem; min-width: 0 }
.progress input { display: block; width: 100% }
.caption { font-variant-numeric: tabular-nums; white-space: nowrap }

.loose-end {
  position: absolute;
  width: 48px;
  height: 48px;
  padding: 0;
  border-radius: 50%;
  translate: -50% -50%;
  cursor: grab;
  touch-action: none;
  transition: none;
}

.loose-end:active { cursor: grabbing }

/* A wooden button with four holes is tied to the end. */
.loose-end::before {
  --hole: #5d3d20 1.5px, #0000 2.2px;
  content: "";
  position: absolute;
  inset: 9px;
  border-radius: 50%;
  background:
    radial-gradient(circle at 38% 38%, var(--hole)), radial-gradient(circle at 62% 38%, var(--hole)),
    radial-gradient(circle at 38% 62%, var(--hole)), radial-gradient(circle at 62% 62%, var(--hole)),
    #e2b981;
  box-shadow: inset 0 0 0 1px #7a5430, inset 0 0 0 4px #c8975a, 0 2px 4px #43342a66;
}

.loose-end span {
  position: absolute;
  right: 20px;
  bottom: 46px;
  padding: 0.3rem 0.75rem;
  border-radius: 1rem 1rem 0.2rem 1rem;
  background: var(--primary);
  color: var(--primary-foreground);
  font-weight: 600;
  white-space: nowrap;
}

@media (prefers-reduced-motion: no-preference) {
  .loose-end span { animation: beckon 0.8s ease-in-out 6 alternate }
}

@keyframes beckon { to { translate: -8px 0 } }
