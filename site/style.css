@import "stet/look";

@palette { color: #d9822b; gray: warm }

:root {
  --amber: #f2b04e;
  --font-heading: "Iowan Old Style", "Palatino Linotype", Palatino, Georgia, "Liberation Serif", serif;
  --font-typed: "Courier Prime", "Courier New", "Liberation Mono", monospace;
  background: #251e1e;
}

/* The picture is five times as wide as it's tall, and would lose its top in a flatter frame. */
main {
  display: grid; grid-template: minmax(0, 1fr) / minmax(0, 1fr) clamp(21rem, 28vw, 28rem);
  height: 100dvh; min-height: max(36rem, 20vw + 10rem);
}

.front-seat {
  display: grid; grid-template: minmax(0, 1fr) auto minmax(11.5rem, auto) / minmax(0, 1fr);
  min-width: 0; min-height: 0; background: #251e1e; color: #f4ead8;
}

.dashboard { padding: 0.8rem 1.25rem; outline: none }
.dashboard h2 { font-size: 1.5rem }

/* In a narrow or upright window, the picture would be too narrow for a sign. So the notebook goes
   under the dashboard and the whole page scrolls. guessing.stet asks the opposite question. */
@media (width < 60rem), (orientation: portrait) {
  main { display: block; height: auto }
  .front-seat { grid-template-rows: clamp(13rem, 44svh, 78vw) auto minmax(11.5rem, auto) }
  .dashboard { padding-inline: 0.9rem }
}
