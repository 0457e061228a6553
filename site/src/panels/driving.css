.driving { display: grid; align-content: center; justify-items: center; gap: 0.8rem; height: 100%; text-align: center }
.pedals { display: flex; justify-content: center; gap: 0.6rem }
.pedals button { min-height: 2.75rem; padding-inline: 1.1rem }
