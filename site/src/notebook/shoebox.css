hgroup { display: flex; flex-wrap: wrap; align-items: baseline; justify-content: space-between; gap: 0 1rem }
h2 { margin: 0; font: italic 700 1.3rem/1.2 var(--font-heading) }
p { margin: 0.3rem 0 0; color: #5f5043; font-size: 0.85rem }

ol { display: grid; grid-template-columns: repeat(auto-fill, minmax(min(17rem, 100%), 1fr)); gap: 1rem 1.5rem; margin: 0.8rem 0 0; padding: 0; list-style: none }
li { margin: 0 }

header { display: flex; align-items: center; justify-content: space-between; gap: 0.5rem; margin-bottom: 0.3rem }
h3 { margin: 0; font: 700 0.8rem/1.3 var(--font-typed) }
h3.dated { color: #a23627 }
header button { flex: none }

.clipped { outline: none }
form { display: grid; grid-template-columns: minmax(0, 1fr) auto; gap: 0.5rem; margin-top: 0.6rem }
input { font-size: 1rem }
.relight { width: 100%; margin-top: 0.6rem }

/* There's room for a verdict of three lines, so that the chart stays put. */
.clipped p { min-height: 3lh; color: #2a211d; font-size: 0.82rem; line-height: 1.25 }
.clipped .refused { color: #a23627 }
