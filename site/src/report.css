.report { width: min(54rem, 100vw - 1.5rem); padding-bottom: 0 }
hgroup { text-align: center }
.summary { color: var(--faded) }
.verdict { color: var(--ghost) }
.standing { color: var(--gold) }

.seals { display: flex; flex-wrap: wrap; justify-content: center; gap: 0.5rem 2rem; padding: 0; list-style: none }
.seals li { display: flex; align-items: center; gap: 0.6rem; margin: 0; color: var(--faded) }
.seals small { display: block; color: var(--faded) }
.seals .earned { color: var(--ivory) }
.seal { display: grid; place-items: center; width: 2.3rem; height: 2.3rem; border: 2px dashed #ffffff40; border-radius: 50% }
.earned .seal { border-color: #8a5a14; background: var(--gold); color: var(--night); box-shadow: 0 0 0 2px var(--gold) }

@media (forced-colors: active) {
  .earned .seal { border-color: CanvasText; background: CanvasText; color: Canvas }
}

figure { margin-inline: 0 }
figcaption { display: flex; flex-wrap: wrap; gap: 0.2rem 1rem; margin: 0 0 0.5rem; color: var(--faded); font-size: 0.85rem }
figcaption b { margin-right: auto; color: var(--ivory) }
.spent { border-bottom: 3px solid }
.ghosts { border-bottom: 2px solid }
.weavers { border-bottom: 2px dotted var(--gold) }

canvas { display: block; width: 100%; contain: size }
.scrap { height: 132px }
.route { height: 160px; border-radius: 0.5rem }

/* If the buttons were below the fold, focusing one would scroll the headline away. */
footer { position: sticky; bottom: 0; padding-block: 0.5rem 0.9rem; background: var(--panel) }
.invitation { display: flex; flex: 1 0 100%; align-items: center; gap: 0.6rem; min-width: 0; color: var(--gold); white-space: nowrap }
.invitation input { flex: 1; min-width: 0 }
