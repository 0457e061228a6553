.relighting { display: grid; align-content: space-between; gap: 0.6rem; height: 100% }

header { display: grid; grid-template-columns: auto minmax(0, 1fr) auto; align-items: start; gap: 0.3rem 1.25rem }

.relighting h2 {
  color: #fff; font: 300 3.4rem/1.1 var(--font-sans); font-variant-numeric: tabular-nums;
  text-shadow: 0 0 6px #ff4f7b, 0 0 22px #ff4f7b;
}

p { margin: 0; color: #bfb09c; font-size: 0.85rem }
header > p { padding-top: 1.2rem; font-size: 0.95rem }
.caption { display: grid; align-content: start; justify-items: start; gap: 0.1rem }
.here { color: #f4ead8; font: 1.1rem/1.35 var(--font-heading) }
.caption button { color: #7fd6c8; font-size: 0.85rem; text-align: left }

.dial { display: grid; grid-template-columns: 6rem minmax(0, 1fr); align-items: center; gap: 1.25rem }
.dial input { display: block; width: 100%; margin: 0 0 0.2rem }
.dial .settling { pointer-events: none }

.band { display: flex; gap: 1px; padding-bottom: 1.1rem }
.band i { position: relative; flex: 1; height: 0.7rem; border-radius: 1px; background: #ffffff1c }
.band .recovered { background: var(--amber) }
.band .now { background: #fff }
.band span { position: absolute; top: 0.8rem; left: 0; color: #bfb09c; font: 0.68rem/1.3 var(--font-sans) }

@media (width < 40rem) {
  header { grid-template-columns: 1fr auto }
  header > button { grid-area: 1 / 2 }
  .caption, header > p { grid-column: 1 / -1; min-height: 5.6rem; padding-top: 0 }
  .relighting h2 { font-size: 2.4rem }
  .dial { grid-template-columns: 5.5rem minmax(0, 1fr); gap: 0.75rem }
  .band { gap: 0 }
}

@media (forced-colors: active) {
  .band i { border-bottom: 1px solid CanvasText }
  .band .recovered { background: CanvasText }
  .band .now { height: 1rem; margin-top: -0.3rem; background: Highlight }
  .band .now span { margin-top: 0.3rem }
}
