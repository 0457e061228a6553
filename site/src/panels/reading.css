.reading { display: grid; grid-template-columns: clamp(9rem, 24%, 12.5rem) minmax(0, 1fr); gap: 1.25rem; height: 100% }

.coats { display: flex; flex-direction: column; gap: 0.25rem }

.coats button {
  display: flex; flex: 1 1 0; align-items: center; justify-content: space-between; gap: 0.4rem;
  min-height: 1.7rem; max-height: 2.6rem; padding: 0 0.65rem; border-left: 3px solid #ffffff26; border-radius: 0.25rem;
  background: #ffffff0d; color: #d9ccb8; font-size: 0.85rem; line-height: 1.1; text-align: left;
}

.coats button:hover { background: #ffffff1f }
.coats button[aria-pressed="true"] { border-color: var(--amber); background: #f2b04e2b; color: #fff }

.sign { display: grid; grid-template-columns: minmax(0, 1fr); align-content: start; gap: 0.55rem }
header { display: flex; align-items: center; justify-content: space-between; gap: 0.5rem }
.sign h2 { display: flex; align-items: center; gap: 0.5rem; margin: 0; color: var(--amber); font-size: 1rem }

.rubbing { display: flex; gap: 3px; margin: 0; font: 700 clamp(0.95rem, 2vw, 1.4rem) / 2.3rem var(--font-typed) }

.rubbing span {
  flex: 0 1 1.9rem; min-width: 0; border-radius: 3px; background: #f1e6cc; color: #2a211d; text-align: center;
}

.rubbing .gap { flex-basis: 0.9rem; background: none }
.rubbing .lost { background: #ffffff14; color: #a8988a }
.rubbing .restored { background: var(--amber); color: #2a211d; transition: background 0.6s }
.rubbing .clash { background: #c8402c; color: #fff }

.record { margin: 0; font: 1.05rem/1.4 var(--font-heading) }
.find { display: flex; align-items: center; gap: 0.4rem; color: #7fd6c8; font-weight: 700 }

@media (width < 40rem) {
  .reading { grid-template: auto 1fr / minmax(0, 1fr); gap: 0.5rem }
  .coats { flex-flow: row wrap }
  .coats button { flex: 1 1 auto; justify-content: center; min-height: 2.4rem; border-left: 0; border-bottom: 3px solid #ffffff26 }
  .sign h2 { font-size: 0.85rem }
  .rubbing { gap: 2px }
}

@media (forced-colors: active) {
  .coats button[aria-pressed="true"] { border-color: Highlight; background: Highlight; color: HighlightText }
}
