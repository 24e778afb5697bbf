@import "stet/look";
@import "./layouts.css";

@palette { color: #f0b94d }

:root {
  --font-heading: "Iowan Old Style", "Palatino Linotype", Palatino, Georgia, serif;
  --night: #171029;
  --panel: #291d44;
  --line: #f0b94d40;
  --gold: #f0b94d;
  --ghost: #8fbcff;
  --ivory: #fbf0d8;
  --faded: #c3b4d2;
}

body { background: var(--night) }

main {
  display: grid;
  grid-template: auto minmax(0, 1fr) auto / minmax(0, 1fr);
  height: 100dvh;
  background: var(--night);
  color: var(--ivory);
  outline: none;
}

.toolbar { display: flex; align-items: center; gap: 0.25rem; padding: 0.4rem 1rem }
h1 { margin: 0 auto 0 0; color: var(--gold); font-size: 1.4rem; font-style: italic }
h2 { font-family: var(--font-heading); font-size: 1.8rem; line-height: 1.1 }
.eyebrow { color: var(--gold); font-size: 0.72rem; letter-spacing: 0.14em; text-transform: uppercase }

dialog {
  max-width: none;
  max-height: calc(100dvh - 1.5rem);
  margin: auto;
  border: 1px solid var(--line);
  border-radius: 0.9rem;
  background: var(--panel);
  color: var(--ivory);
}

dialog::backdrop { background: #0d081a90 }
dialog footer { display: flex; flex-flow: row wrap; justify-content: center; gap: 0.5rem }

button:not(.primary, .ghost, .plain, .link) { background: #443468 }
button:not(.primary, .plain, .link):hover { background: #55437f }
