/* The photograph is above the chart, or beside it where there's room. */
.spread { display: grid; grid-template-columns: repeat(auto-fit, minmax(min(17rem, 100%), 1fr)); gap: 0.2rem 1.5rem }
.chart { --margin: 3rem; min-width: 0 }

.decades { display: flex; margin-left: var(--margin); color: #5f5043; font-size: 0.68rem; line-height: 1.5 }
.decades span { flex: 1; padding-left: 2px; border-left: 1px solid #b9a782 }

.miles { position: relative; isolation: isolate; border-top: 1px solid #b9a782 }
.mile { display: flex; align-items: center; height: var(--row-height); border-bottom: 1px solid #d6c7a6 }
.mile b { width: 1.1rem; padding-right: 0.2rem; font-size: 0.72rem; text-align: right }
.mile > svg { width: calc(var(--margin) - 1.1rem); height: 100%; background: #a9c6bd }

/* Graph paper, with a line for each year and a darker one for each decade. */
.years {
  position: relative; flex: 1; height: 100%;
  background:
    linear-gradient(90deg, #b9a782 1px, #0000 0) 0 0 / calc(100% / 6) 100%,
    linear-gradient(90deg, #eee4cc 1px, #0000 0) 0 0 / calc(100% / 60) 100% #fffdf5;
}

.bar {
  --paint: #ecc77e;
  position: absolute; inset-block: 2px; display: block; margin: 0; border-radius: 2px;
  background: var(--paint); box-shadow: inset 0 0 0 1px #8a6424; color: #2a211d; cursor: pointer;
}

.bar.family { --paint: #1f6b63; box-shadow: inset 0 0 0 1px #0f3b36; color: #fff }
.bar input { position: absolute; inset: 0; z-index: 3; width: 100%; height: 100%; margin: 0; opacity: 0; cursor: inherit }
.bar span { position: absolute; top: 50%; left: 50%; z-index: 2; display: flex; border-radius: 3px; background: var(--paint); translate: -50% -50% }
.bar span :global(svg) { width: 0.85rem; height: 0.85rem }
.bar:has(:checked) { z-index: 4; outline: 2px solid #2a211d }
.bar:has(:focus-visible) { z-index: 4; outline: 3px solid #27507a }

/* A bar of a year or two is narrower than its emblem, or a finger, so those overhang its neighbors. */
.brief span { box-shadow: 0 0 0 1px #8a6424 }
.brief input { z-index: 5; left: calc(50% - 0.5rem); width: 1rem }

/* The chosen business's other bars. Only the frame is raised, so a pin still shows on them. */
.same-business::after {
  content: ""; position: absolute; inset: -2px min(-2px, 50% - 0.6rem); z-index: 4; border: 2px solid #fffdf5; border-radius: 4px;
  outline: 2px dashed #2a211d; outline-offset: -2px; pointer-events: none;
}

.entry { display: flex; align-items: start; justify-content: space-between; gap: 0.5rem; min-height: 3.6rem; margin-top: 0.6rem }
.entry p { margin: 0; font: 0.88rem/1.35 var(--font-heading) }
.entry button { flex: none }

.career ol { display: grid; grid-template-columns: repeat(auto-fill, minmax(5.2rem, 1fr)); gap: 0.35rem; margin: 0.15rem 0 0; padding: 0; list-style: none }
.career li { margin: 0 }
.career button { display: block; width: 100%; height: auto; min-height: 2.5rem; padding: 0.25rem 0; font-size: 0.78rem; font-weight: 400; line-height: 1.25 }
.career strong { display: block }
.career [aria-current="true"] { background: #2a211d; color: #fffdf5 }
.career [aria-current="true"] strong { text-decoration: underline }
.career p { margin: 0; padding-block: 0.3rem; font: 0.88rem/1.35 var(--font-heading) }

/* A line down the chart follows the year that she types. */
.overlay { position: absolute; inset: 0 0 0 var(--margin); z-index: 1; pointer-events: none }
.ruler { position: absolute; inset-block: 0; border-left: 2px dotted #27507a; translate: -50% }

/* A dated photograph is a pin through its three rows, at its year. It passes under the emblems. */
.pin {
  position: absolute; top: 0; z-index: 1; width: 2px; height: calc(3 * var(--row-height) - 1px);
  background: #c8402c; translate: -50%; pointer-events: none;
}

.pin::before { content: ""; position: absolute; top: -3px; left: -2px; width: 6px; height: 6px; border-radius: 50%; background: inherit }

/* A move is an arrow over the bars, edged in white to show on the family's too. */
.moves { z-index: 6 }
.move { position: absolute; top: 0; width: 0.125rem; height: 100%; overflow: visible; translate: -50% }
.move path { fill: none; stroke: #fffdf5; stroke-width: 2; stroke-linejoin: round }
.move .halo { stroke-width: 4.5 }
.move .curve { stroke: #2a211d }
.move .head { fill: #2a211d; paint-order: stroke }

/* The graph paper is a drawing, like the road, and keeps the colors that the words under it name. */
@media (forced-colors: active) {
  .miles { forced-color-adjust: none }
  .mile b { color: CanvasText }
  .bar { box-shadow: inset 0 0 0 1px #2a211d }
}
