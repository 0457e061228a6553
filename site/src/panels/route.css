.route {
  display: grid; grid-auto-columns: minmax(0, 1fr); grid-auto-flow: column;
  padding-inline: 0.5rem; border-bottom: 1px solid #ffffff1a; background: #1b1617;
}

button {
  display: grid; justify-items: center; gap: 0.15rem; padding: 0.3rem 0 0.25rem;
  border-bottom: 3px solid transparent; border-radius: 0; color: #bfb09c; font-size: 0.72rem; line-height: 1;
}

button:hover { background: #ffffff0d }
button[aria-current="location"] { border-color: var(--amber); background: #ffffff14; color: #fff }

svg { width: 100%; height: 2.3rem }
span { display: flex; align-items: center; gap: 0.15rem }

b { font-weight: inherit }
i { width: 5px; height: 5px; border-radius: 50%; background: #ffffff33 }
i:first-of-type { margin-left: 0.15rem }
i.read { background: var(--amber) }

.dark-lot { opacity: 0.3 }
.lit { stroke-width: 90; stroke-linecap: round }

@media (width < 40rem) {
  .route { padding-inline: 0 }
  svg { height: 1.7rem }
  span { flex-wrap: wrap; justify-content: center; gap: 2px }
  b { width: 100%; text-align: center }
  i, i:first-of-type { width: 4px; height: 4px; margin: 0 }
}

/* A coat's dot is a ring until she has read it. */
@media (forced-colors: active) {
  button { color: ButtonText }
  button[aria-current="location"] { border-color: Highlight; background: Highlight; color: HighlightText }
  i, i:first-of-type { width: 6px; height: 6px; border: 1px solid; background: none; forced-color-adjust: none }
  i.read { background: currentColor }
}
