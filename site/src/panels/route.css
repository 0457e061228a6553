.route {
  display: grid; grid-auto-columns: minmax(0, 1fr); grid-auto-flow: column;
  padding-inline: 0.5rem; border-bottom: 1px solid #ffffff1a; background: #1b1617;
}

button {
  display: grid; justify-items: center; gap: 0.15rem; padding: 0.3rem 0 0.25rem;
  border-bottom: 3px solid transparent; border-radius: 0; color: #bfb09c; font-size: 0.72rem; line-height: 1;
}

button:hover { background: #ffffff0d }
button[aria-current="location"] { border-color: var(--amber); background: #ffffff14; color: #fff }

svg { width: 100%; height: 2.3rem }
span { display: flex; align-items: center; gap: 0.15rem }

i { width: 5px; height: 5px; border-radius: 50%; background: #ffffff33 }
i:first-of-type { margin-left: 0.15rem }
i.read { background: var(--amber) }

.dark-lot { opacity: 0.3 }
.lit { stroke-width: 90; stroke-linecap: round }
