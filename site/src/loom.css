.loom {
  display: grid;
  grid-template-columns: 1fr auto 1fr;
  align-items: center;
  gap: 0.7rem 1.5rem;
  padding: 0.9rem 1rem 0.8rem;
  border-top: 2px solid var(--gold);
  user-select: none;
  -webkit-user-select: none;
}

.pattern { grid-column: 1 / -1; width: 100%; height: clamp(54px, 19.5dvh, 192px); contain: size }
.gauges { display: grid; grid-template-columns: 1fr 1fr; gap: 0.4rem 1rem; margin: 0; text-align: center }
.gauges div { display: block }
dt { color: var(--faded); font-size: 0.68rem; letter-spacing: 0.12em; text-transform: uppercase; white-space: nowrap }
dd { margin: 0; font: 1.2rem var(--font-heading); font-variant-numeric: lining-nums tabular-nums; white-space: nowrap }

.pull {
  width: 14rem;
  height: 3.2rem;
  border-radius: 2rem;
  box-shadow: 0 4px 0 #8a5a14;
  font-size: 1.1rem;
  font-weight: 700;
  touch-action: none;
}

.pull.held { translate: 0 4px; box-shadow: 0 0 1.6rem var(--gold) }
