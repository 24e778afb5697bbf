.loom {
  display: grid;
  grid-template-columns: 1fr auto 1fr;
  align-items: center;
  gap: 0.7rem 1.5rem;
  padding: 0.9rem 1rem 0.8rem;
  border-top: 2px solid var(--gold);
  user-select: none;
  -webkit-user-select: none;
}

.pattern { grid-column: 1 / -1; width: 100%; height: clamp(54px, 19.5dvh, 192px); contain: size }
.gauges { display: grid; grid-template-columns: 1fr 1fr; gap: 0.4rem 1rem; margin: 0; text-align: center }
.gauges div { display: block }
dt { color: var(--faded); font-size: 0.68rem; letter-spacing: 0.12em; text-transform: uppercase; white-space: nowrap }
dd { margin: 0; font: 1.2rem var(--font-heading); font-variant-numeric: lining-nums tabular-nums; white-space: nowrap }

.pull {
  width: 14rem;
  height: 3.2rem;
  border-radius: 2rem;
  box-shadow: 0 4px 0 #8a5a14;
  font-size: 1.1rem;
  font-weight: 700;
  touch-action: none;
}

.pull.held { translate: 0 4px; box-shadow: 0 0 1.6rem var(--gold) }

@media (max-width: 1080px) {
  .loom { column-gap: 0.5rem }
  .pull { width: 9rem }
  dd { font-size: 0.95rem }
}

/* Where the gauges can't stand beside the gold button, they go above it. */
@media (max-width: 800px) and (min-height: 481px), (max-width: 560px) and (min-height: 400px) {
  .loom { grid-template-columns: 1fr; padding-inline: 0.6rem }
  .pattern { height: 16dvh }
  .pull { order: 1; width: 100% }
}

@media (max-height: 480px) {
  .loom { row-gap: 0.25rem; padding: 0.3rem 0.5rem 0.5rem }
  .gauges { column-gap: 0.4rem }
  .pull { height: 2.2rem; min-height: 0; font-size: 1rem }
  dd { font-size: 0.85rem }
}

/* In a tight row, each gauge gets room for its longest words, and the gold button gives way. */
@media (560px < width <= 640px) and (max-height: 480px), (max-width: 560px) and (height < 400px) {
  .loom { grid-template-columns: 11fr minmax(6rem, 4.6fr) 7fr }
  .gauges { grid-template-columns: 8fr 7fr }
  .pull + .gauges { grid-template-columns: 7fr 4fr }
  .pull { width: 100%; padding-inline: 0 }
}
