svg { display: block; width: 100%; max-width: 20rem; margin-inline: auto; filter: drop-shadow(0 2px 2px #4a301855) }
text { fill: #f0d58f; font-family: var(--font-sans); font-weight: 700; letter-spacing: 0.04em; text-anchor: middle }
