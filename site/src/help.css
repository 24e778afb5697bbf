.help { width: min(36rem, 100vw - 1.5rem) }
h2 { outline: none }
p { max-width: none; color: var(--ivory) }
ul { display: grid; gap: 0.5rem; padding: 0; list-style: none }
li { display: flex; align-items: center; gap: 0.9rem; margin: 0; color: var(--faded) }
b { display: block; color: var(--ivory) }
canvas { flex: none; width: 44px; height: 44px; border-radius: 0.3rem }
.keys { display: grid; grid-template-columns: repeat(auto-fit, minmax(9.5rem, 1fr)); column-gap: 1.5rem }
