h2 { margin: 0; font: italic 700 1.3rem/1.2 var(--font-heading) }
p { margin: 0.3rem 0 0.8rem; color: #5f5043; font-size: 0.85rem }

section { display: grid; grid-template-columns: 1fr 1fr; margin-inline: -0.5rem; padding: 0.5rem; border-radius: 0.3rem }
section.current { background: #f6dc86 }

h3 {
  display: flex; grid-column: 1 / -1; align-items: center; gap: 0.45rem; margin: 0 0 0.25rem; padding-bottom: 0.2rem;
  border-bottom: 2px solid; font-size: 0.8rem; letter-spacing: 0.08em; text-transform: uppercase;
}

section button {
  display: flex; align-items: center; justify-content: start; gap: 0.2rem; min-height: 1.7rem; padding: 0 0.2rem;
  color: inherit; font: 0.84rem/1.1 var(--font-typed); text-align: left; opacity: 1;
}

section button:enabled:hover { background: #2a211d; color: #f6dc86 }
section button:disabled { cursor: default }

ul { display: grid; grid-template-columns: 1fr 1fr; gap: 0.6rem 1rem; margin: 0; padding: 0; list-style: none }
li { display: grid; margin: 0; font-size: 0.8rem; line-height: 1.3; text-align: center }
li svg { width: 100%; margin-bottom: 0.25rem; border-radius: 0.3rem; background: #c3d8cd }
