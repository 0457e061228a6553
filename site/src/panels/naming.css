form { display: grid; grid-template-columns: minmax(0, 22rem) auto; justify-content: start; gap: 0.5rem }
form :global(input) { font-family: var(--font-typed); font-size: 1rem; text-transform: uppercase }
form :global(input)::placeholder { font-family: var(--font-sans); text-transform: none }

p { margin: 0; color: #bfb09c; font-size: 0.85rem; overflow-wrap: anywhere }
p.wrong { color: #ffab91 }
