.history { display: grid; gap: 1rem; font: 1rem/1.5 var(--font-heading) }
h2, h3, p { margin: 0 }
h2 { font: italic 700 1.45rem/1.2 var(--font-heading) }
hgroup { display: flex; flex-wrap: wrap; align-items: baseline; justify-content: space-between; gap: 0 1rem }

article { padding-left: 0.9rem; border-left: 3px solid #1f6b63; scroll-margin: 1rem; animation: ink 1s }
article h3 { margin-bottom: 0.2rem; font: 700 1.12rem/1.3 var(--font-heading) }
.dateline { color: #1f6b63; font: 700 0.78rem/1.5 var(--font-typed) }
@keyframes ink { from { opacity: 0 } }

.lead {
  padding: 0.7rem 0.9rem; background: #fffdf5; box-shadow: 0 1px 4px #4a301844;
  font: 0.9rem/1.4 var(--font-typed); rotate: -0.5deg;
}

.lead ~ .lead { rotate: 0.5deg }
.lead h3 { display: flex; align-items: center; gap: 0.35rem; color: #a23627; font: 700 0.9rem/1.7 var(--font-typed) }
.lead button { margin-top: 0.3rem; font-size: 0.8rem }
.nudge { margin-left: 0.6rem; font-weight: 700 }
