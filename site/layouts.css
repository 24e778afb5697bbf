/* Every rule that depends on the screen's size.

   The page has four parts, and the other sheets give each its roomy layout. Below, each part has
   its tighter layouts, in order. A screen gets all those whose query it meets, and where two set
   the same thing, the later one wins. For example:

                        Toolbar          Loom                Notices                   Dialogs
   Desktop, 1280×800    roomy            roomy               roomy                     roomy
   Phone, 360×640       small title,     small gauges,       map below, narrow,        two cards, pinned heading,
                        slim icons       stacked             tight results,            small report, listed seals,
                                                             small banner              wide invitation
   On its side,         small title,     small gauges,       map below, short,         two cards, pinned heading,
   568×320              flat             flat, tight row     tight results,            small report, listed seals
                                                             small and slim banner

   Each selector starts with its part, which lets it outrank the other sheets. layout.tests reads
   the sizes from this file, so write each as in `(width <= 600px)`, and keep the dialogs last. */

/* ---- Toolbar ---- */

/* Small title: the title shrinks and may wrap, so that the buttons keep their size. */
@media (width <= 600px) {
  main .toolbar { gap: 0; padding-inline: 0.6rem 0.2rem }
  .toolbar button { flex: none }
  .toolbar h1 { font-size: 1rem; line-height: 1.05 }
}

/* Slim icons: they give up some of their width, to keep the title on two lines. */
@media (width <= 420px) {
  .toolbar h1 { flex: 0 0 5.9rem }
  .toolbar button.icon { flex: 0 1 auto; min-width: 0; padding-inline: 0 }
  .toolbar button:not(.icon) { padding-inline: 0.4rem }
  .toolbar button:not(.icon) svg { display: none }
}

/* Flat: a short screen needs its height for the sky. */
@media (height <= 480px) {
  main .toolbar { padding-block: 0 }
}

/* ---- Loom ---- */

/* Small gauges: they and the gold button shrink, to stay in one row. */
@media (width <= 1080px) {
  main .loom { column-gap: 0.5rem }
  .loom .pull { width: 9rem }
  .loom dd { font-size: 0.95rem }
}

/* Stacked: where that row won't fit and there's height to spare, the gauges go above the button. */
@media (width <= 800px) and (height >= 481px), (width <= 560px) and (height >= 400px) {
  main .loom { grid-template-columns: 1fr; padding-inline: 0.6rem }
  .loom .pattern { height: 16dvh }
  .loom .pull { order: 1; width: 100% }
}

/* Flat: a short screen needs its height for the sky, whether the loom is stacked or not. */
@media (height <= 480px) {
  main .loom { row-gap: 0.25rem; padding: 0.3rem 0.5rem 0.5rem }
  .loom .gauges { column-gap: 0.4rem }
  .loom .pull { height: 2.2rem; min-height: 0; font-size: 1rem }
  .loom dd { font-size: 0.85rem }
}

/* Tight row: on a narrow screen that's too short to stack, each gauge gets room for its longest
   words, and the gold button gives way. */
@media (width > 560px) and (width <= 640px) and (height <= 480px), (width <= 560px) and (height < 400px) {
  main .loom { grid-template-columns: 11fr minmax(6rem, 4.6fr) 7fr }
  .loom .gauges { grid-template-columns: 8fr 7fr }
  .loom .pull + .gauges { grid-template-columns: 7fr 4fr }
  .loom .pull { width: 100%; padding-inline: 0 }
}

/* ---- Notices: the briefing, and the banners of a paused and a watched flight ---- */

/* Map below: there's no room for the small map beside a notice, so it moves to the sky's foot. */
@media (width <= 940px) {
  .stage:has(.notice) .progress { top: auto; bottom: 0.4rem }
}

/* On the right: in a low, wide window, the briefing would hide the rider, so it goes under the map. */
@media (width >= 941px) and (height > 480px) and (height <= 740px) {
  .stage .briefing { justify-self: end; margin-top: 3rem }
}

/* Short: any notice would hide the rider or the gauges, so it's smaller, and on the right. */
@media (height <= 480px), (width <= 440px) and (height <= 520px) {
  .stage .notice { justify-self: end; row-gap: 0.1rem; padding: 0.5rem 1rem; font-size: 0.85rem }
  .stage .briefing h2 { font-size: 1.2rem }
}

/* Narrow: less padding leaves room for the briefing's two buttons side by side. */
@media (width <= 380px) {
  .stage .briefing { column-gap: 0.5rem; padding: 0.75rem }
  .stage .notice button { padding-inline: 0.75rem }
}

/* Tight results: to make room for a best or a challenge, the briefing is set tighter, and loses the
   hint that the gold button repeats. The narrower the screen, the more height its words take. */
@media (height <= 560px), (width <= 560px) and (height <= 700px), (width <= 340px) and (height <= 760px) {
  .stage .with-results { gap: 0 0.5rem; max-width: min(36rem, 100%); padding: 0.4rem 0.75rem; font-size: 0.85rem }
  .stage .with-results :is(.eyebrow, h2) { grid-column: auto }
  .stage .with-results h2 { font-size: 1.2rem }
  .stage .with-results button { min-height: 2.2rem; padding: 0 0.75rem }
  .stage .with-results .hint { display: none }
}

/* One row of choices: a challenge can add a third button, and a second row would cover the gauges. */
@media (width <= 440px) and (height <= 520px) {
  .stage .with-challenge .choices { flex-wrap: nowrap }
  .stage .with-challenge button { flex: 0 1 auto; padding-inline: 0.5rem; line-height: 1.2; white-space: normal }
  .stage .with-challenge .primary { flex: none }
}

/* Small banner: a watched flight's is set tighter, since a second row of it would hide the rider. */
@media (width <= 640px) {
  .stage .watching { column-gap: 0.4rem; padding: 0.3rem 0.3rem 0.3rem 0.6rem; font-size: 0.75rem; line-height: 1.2 }
  .stage .watching button { width: 4.2rem; padding: 0 0.3rem; line-height: inherit; white-space: normal }
}

/* Slim banner: in a short sky it's level with the rider, so it stays to the right of them. */
@media (height <= 480px) {
  .stage .watching { max-width: clamp(18rem, 72%, 32rem) }
}

/* ---- Dialogs: Skies and the report ---- */

/* Two cards: three of the lessons' cards to a row would cramp their names. */
@media (width <= 600px) {
  .atlas .skies { grid-template-columns: 1fr 1fr }
}

/* Pinned heading: focusing a sky's card below the fold would scroll the heading of Skies away. */
@media (height <= 680px) {
  dialog.atlas { padding-top: 0; scroll-padding-top: 6rem }
  .atlas hgroup { position: sticky; top: 0; z-index: 5; margin: 0 -0.5rem 0.5rem; padding-block: 1.5rem 0.5rem; background: var(--panel) }
}

/* Small report: its words and pictures shrink, so that less of it has to be scrolled to. */
@media (width <= 640px), (height <= 680px) {
  .report :is(.summary, .verdict, .standing) { margin-block: 0; font-size: 0.85rem }
  .report .scrap { height: 78px }
  .report .route { height: 110px }
}

/* Listed seals: the three don't fit in a row, so they line up in a column. */
@media (width <= 640px) {
  .report .seals { display: grid }
}

/* Wide invitation: three buttons don't fit in a row, so "Challenge a friend" gets its own. */
@media (width <= 440px) {
  .report .invite { flex-basis: 100% }
}

/* Side by side: a short, wide screen has room for the scrap only beside the route. */
@media (width >= 641px) and (height <= 480px) {
  dialog.report { padding-top: 0.5rem }
  .report .figures { display: grid; grid-template-columns: 2fr 3fr; gap: 1rem; align-items: end; margin-block: 0 }
  .report .seals { margin-block: 0.4rem }
  .report figure { margin: 0 }
  .report .route { height: 78px }
  .report footer { margin: 0; padding-bottom: 0.5rem }
}

/* Smallest report: its heading is set tighter, to stay clear of the buttons. */
@media (width <= 440px) and (height <= 480px) {
  dialog.report { padding-top: 0.5rem; padding-inline: 0.75rem }
  .report h2 { font-size: 1.2rem }
  .report footer { padding-bottom: 0.5rem }
}
