.windshield { container-type: size; position: relative; min-height: 0; overflow: hidden; background: #17131a }

header {
  position: absolute; top: 0.9rem; left: 1.1rem;
  display: flex; align-items: center; gap: 0.75rem;
  pointer-events: none; transition: opacity 0.3s;
}

header.faded { opacity: 0 }

h1 {
  margin: 0; color: #fffaf0; font: italic 700 1.5rem/1.1 var(--font-heading);
  text-shadow: 0 1px 8px #16323c99;
}

.shield {
  display: grid; place-content: center; width: 2.9rem; height: 3rem; margin: 0;
  border: 2px solid #2a211d; border-radius: 28% 28% 50% 50% / 18% 18% 68% 68%; outline: 2px solid #f7efdc;
  background: #f7efdc; color: #2a211d; font: 800 1.15rem/1 var(--font-sans); text-align: center;
}

.shield small { color: inherit; font-size: 0.55rem; letter-spacing: 0.12em; text-transform: uppercase }

@media (width < 40rem) {
  header { top: 0.6rem; left: 0.7rem }
  h1 { font-size: 1.1rem }
}
