.atlas { width: min(46rem, 100vw - 1.5rem); text-align: center }
p { color: var(--faded) }
.skies { display: grid; grid-template-columns: repeat(3, 1fr); gap: 0.75rem }

.sky-card {
  display: grid;
  align-content: start;
  gap: 0.4rem;
  padding: 4.6rem 0.4rem 0.7rem;
  border: 1px solid var(--line);
  border-radius: 4rem 4rem 0.6rem 0.6rem;
  background:
    radial-gradient(circle at 65% 2.6rem, #fff6dd 0.6rem, transparent 0.65rem),
    linear-gradient(var(--zenith), var(--sky) 2rem, var(--horizon) 4rem, var(--night) 4rem) no-repeat;
  text-align: center;
}

.sky-card:hover { border-color: var(--gold) }
.pips { display: flex; justify-content: center; gap: 0.35rem }
.pips span { width: 0.85rem; height: 0.85rem; border: 1px dashed var(--faded); border-radius: 50% }
.pips .won { border: none; background: var(--gold) }

/* Forced colors keep a background only if it's one of the theme's own. */
@media (forced-colors: active) {
  .pips .won { background: CanvasText }
  .sky-card .won { background: ButtonText }
}

.total { color: var(--gold) }

.by-number { display: flex; flex-flow: row wrap; align-items: center; justify-content: center; gap: 0.5rem }
.by-number input { width: 5rem }
.by-number p { flex: 1 0 100%; max-width: none; margin: 0; color: #ff9d85 }

.wild {
  --row-background: var(--night);
  max-width: 26rem;
  max-height: min(12rem, 60dvh);
  margin-inline: auto;
  border-radius: 0.6rem;
  background: var(--night);
  text-align: start;
}

.wild :global(table) { min-width: 0 }
.wild :global(:is(th, td)) { padding-inline: 0.5rem }
.wild .link { text-align: start }
.wild .pips { justify-content: end }
