.ending, .visit { display: grid; gap: 0.7rem; font: 1rem/1.5 var(--font-heading) }
.ending { padding-top: 1rem; border-top: 3px double #b9a782 }
h3 { margin: 0; font: italic 700 1.3rem/1.2 var(--font-heading) }
p { margin: 0 }
button { font-family: var(--font-sans) }

/* The second paragraph is the line from the motel's register. */
.told:nth-of-type(2) { padding: 0.7rem 1rem; background: #fffdf5; box-shadow: 0 1px 4px #4a301844; color: #33456b; font-style: italic }

.last-door { background: #f5ecd7; color: #2a211d }
.visit { font-size: 1.08rem; outline: none }
footer { display: flex; justify-content: end; gap: 0.5rem; margin-top: 0.5rem }
