.driving { display: grid; grid-template-columns: minmax(max-content, 1fr) 1fr; align-items: center; gap: 1rem 1.5rem; height: 100% }
.wheel { display: grid; justify-items: center; gap: 0.8rem; text-align: center }
.pedals { display: flex; justify-content: center; gap: 0.5rem }
.pedals button { min-height: 2.75rem }

.progress { display: grid; gap: 0.6rem; max-width: 26rem; padding: 0.9rem 1rem; border-radius: 0.6rem; background: #1b1617 }
.progress p { display: flex; flex-wrap: wrap; justify-content: space-between; gap: 0 1rem; margin: 0; color: #bfb09c; font-size: 0.85rem }
.progress strong { color: #fff; font-size: 1.1rem }

@media (width < 40rem) {
  .driving { grid-template-columns: minmax(0, 1fr) }
  .progress { max-width: none }
}
