.stage { position: relative; display: grid; place-items: start; padding: 0.75rem; min-height: 0 }
.sky { position: absolute; inset: 0; width: 100%; height: 100%; touch-action: none; cursor: pointer }

.progress {
  position: absolute;
  top: 0.6rem;
  right: 0.75rem;
  width: min(24rem, 100% - 1.5rem);
  height: clamp(24px, 6dvh, 48px);
  border-radius: 0.5rem;
  pointer-events: none;
}

.notice {
  position: relative;
  display: grid;
  grid-template-columns: auto 1fr;
  align-items: center;
  gap: 0.4rem 0.9rem;
  justify-items: start;
  max-width: min(32rem, 100%);
  padding: 1rem 1.25rem;
  border: 1px solid var(--line);
  border-radius: 0.9rem;
  background: #171029e6;
  box-shadow: 0 1rem 3rem #0006;
}

.notice :is(h2, p) { grid-column: 1 / -1; margin: 0 }
.notice button { margin-top: 0.3rem; padding-inline: 1.5rem; font-weight: 700 }
.banner { padding: 0.3rem 0.3rem 0.3rem 0.9rem }
.banner :is(h2, p) { grid-column: auto }
.banner h2 { font-size: 1.3rem }
.banner button { margin: 0 }

.choices { display: flex; flex-wrap: wrap; grid-column: 1 / -1; column-gap: inherit }
.watching .choices { grid-column: auto; flex-wrap: nowrap; column-gap: 0.3rem; white-space: nowrap }
.watching button { padding-inline: 0.75rem }
.best { color: var(--gold) }
.challenge { color: var(--ghost) }
small { color: var(--faded) }
