.stage { position: relative; display: grid; place-items: start; padding: 0.75rem; min-height: 0 }
.sky { position: absolute; inset: 0; width: 100%; height: 100%; touch-action: none; cursor: pointer }

.progress {
  position: absolute;
  top: 0.6rem;
  right: 0.75rem;
  width: min(24rem, 100% - 1.5rem);
  height: clamp(24px, 6dvh, 48px);
  border-radius: 0.5rem;
  pointer-events: none;
}

.notice {
  position: relative;
  display: grid;
  grid-template-columns: auto 1fr;
  align-items: center;
  gap: 0.4rem 0.9rem;
  justify-items: start;
  max-width: min(32rem, 100%);
  padding: 1rem 1.25rem;
  border: 1px solid var(--line);
  border-radius: 0.9rem;
  background: #171029e6;
  box-shadow: 0 1rem 3rem #0006;
}

.notice :is(h2, p) { grid-column: 1 / -1; margin: 0 }
.notice button { margin-top: 0.3rem; padding-inline: 1.5rem; font-weight: 700 }
.banner { padding: 0.3rem 0.3rem 0.3rem 0.9rem }
.banner :is(h2, p) { grid-column: auto }
.banner h2 { font-size: 1.3rem }
.banner button { margin: 0 }

.choices { display: flex; flex-wrap: wrap; grid-column: 1 / -1; column-gap: inherit }
.banner .choices { grid-column: auto; flex-wrap: nowrap; column-gap: 0.3rem; white-space: nowrap }
.banner .choices button { padding-inline: 0.75rem }
.best { color: var(--gold) }
.challenge { color: var(--ghost) }
small { color: var(--faded) }

@media (max-width: 940px) {
  .stage:has(.notice) .progress { top: auto; bottom: 0.4rem }
}

@media (max-width: 380px) {
  .notice:not(.banner) { column-gap: 0.5rem; padding: 0.75rem }
  .notice button { padding-inline: 0.75rem }
}

/* In a short, wide window, the briefing would hide the rider if it stayed on the left. */
@media (480px < height <= 740px) and (min-width: 941px) {
  .notice:not(.banner) { justify-self: end; margin-top: 3rem }
}

@media (max-height: 480px), (max-width: 440px) and (max-height: 520px) {
  .notice { justify-self: end; row-gap: 0.1rem; padding: 0.5rem 1rem; font-size: 0.85rem }
  h2 { font-size: 1.2rem }
}

/* A watched flight's banner is set tighter, since a second row of it would hide the rider. */
@media (max-width: 640px) {
  .banner:has(.choices) { column-gap: 0.4rem; padding: 0.3rem 0.3rem 0.3rem 0.6rem; font-size: 0.75rem; line-height: 1.2 }
  .banner .choices button { width: 4.2rem; padding: 0 0.3rem; line-height: inherit; white-space: normal }
}

@media (max-height: 480px) {
  .banner:has(.choices) { max-width: clamp(18rem, 72%, 32rem) }
}

/* To make room for results, the briefing is set tighter, and loses the hint that the gold button repeats. */
@media (max-width: 340px) and (max-height: 760px), (max-width: 560px) and (max-height: 700px), (max-height: 560px) {
  .notice:has(.best, .challenge) {
    gap: 0 0.5rem;
    max-width: min(36rem, 100%);
    padding: 0.4rem 0.75rem;
    font-size: 0.85rem;
  }

  .notice:has(.best, .challenge) :is(.eyebrow, h2) { grid-column: auto }
  .notice:has(.best, .challenge) h2 { font-size: 1.2rem }
  .notice:has(.best, .challenge) button { min-height: 2.2rem; padding: 0 0.75rem }
  .notice:has(.best, .challenge) .hint { display: none }
}

/* A second row of buttons would cover the gauges. */
@media (max-width: 440px) and (max-height: 520px) {
  .notice:has(.challenge) .choices { flex-wrap: nowrap }
  .notice:has(.challenge) .choices button { flex: 0 1 auto; padding-inline: 0.5rem; line-height: 1.2; white-space: normal }
  .notice:has(.challenge) .choices .primary { flex: none }
}
