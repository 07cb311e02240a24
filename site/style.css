@import "stet/look";

@palette { color: #f09245; gray: warm }

:root {
  --font-heading: "Iowan Old Style", "Palatino Linotype", Palatino, Georgia, "Liberation Serif", serif;
  --font-size: 1rem;
  --radius: 6px;
  --night: #1b1813;
  --raised: #29241c;
  --rule: #463d2f;
  --chalk: #f3ead8;
  --faded: #b8ab93;
  --flag: #f7a054;
  --tray: #d8cbae;
  --rich: #ecc05a;
  --sparse: #7cc0cf;
  --found: #a5d98a;
  --missed: #ff6a5c;
}

main.dark { --background: var(--night) }
body, main { min-height: 100dvh; background: var(--night); color: var(--chalk) }
h1, h2, h3 { font-family: var(--font-heading); font-weight: 500; margin: 0 }
p { margin: 0 }

.eyebrow {
  font: 600 0.75rem/1.4 var(--font-sans);
  letter-spacing: 0.14em;
  text-transform: uppercase;
  color: var(--faded);
}

.rich { --ground: var(--rich) }
.sparse { --ground: var(--sparse) }
.ground { color: var(--ground) }
.hint { color: var(--faded) }
.lede { font-size: 1.08rem; line-height: 1.55; color: #dcd1ba }
.unsaved-record { padding: 0.6rem 0.9rem; border-left: 3px solid var(--missed); border-radius: var(--radius); background: var(--raised) }
.alert { padding: 0.1rem 0.5rem; border-radius: var(--radius); font-size: 0.9rem; font-weight: 600; line-height: 1.25; color: var(--night); background: var(--missed) }
.alerts { display: grid; justify-items: start; gap: 0.25rem }
.alerts:not(:has(*)) { display: none }

/* A square patch as large as the window allows, with a column beside it. */

.desk {
  --patch: min(100dvh - 7.25rem, 100vw - 28rem, 60rem);
  display: grid;
  grid-template: "stage header" auto "stage panel" 1fr / var(--patch) minmax(20rem, 27rem);
  gap: 1.5rem 3rem;
  place-content: center;
  padding: max(1.5rem, (100dvh - var(--patch) - 4.25rem) / 2) 1.5rem 1rem;
}

.desk > header { position: relative; grid-area: header; display: grid; gap: 0.6rem }
.desk > .stage { grid-area: stage }
.desk > .panel { grid-area: panel; display: flex; flex-direction: column; gap: 0.75rem }

/* Alerts take no room here. They lie over the home screen's first line, or a survey's progress bar. */
.desk .alerts { position: absolute; inset: -0.15rem 0 auto; justify-items: stretch }
.field .alerts { inset-block: auto -0.45rem }

.home h1 { font-size: clamp(2.2rem, 3.6vw, 2.9rem); line-height: 1.05 }

.caption { display: flex; align-items: center; justify-content: space-between; gap: 1rem; min-height: 4.25rem }
.caption p { color: var(--faded) }
.caption strong { color: var(--chalk) }
.caption button { flex: none }
.caption .long { padding-block: 0.5rem }
.caption .count { white-space: nowrap }

.shelf { display: grid; grid-template-columns: repeat(auto-fill, minmax(2.6rem, 1fr)); gap: 0.3rem }
.home .shelf { grid-template-columns: repeat(6, 1fr) }
.shelf .washed, .latest .washed { background: var(--tray); border-radius: var(--radius); padding: 8% }
.washed { display: block; width: 100%; aspect-ratio: 1 }

.rules { margin: 0; padding-left: 1.3rem; display: grid; gap: 0.35rem; color: var(--faded) }
.rules li { margin: 0 }
.starts { display: grid; grid-template-columns: 1fr 1fr; gap: 0.6rem; margin-block: 0.75rem 1.25rem }
.starts button { flex-direction: column; gap: 0.1rem; height: auto; padding: 0.8rem 0.5rem; font-size: 1.1rem; white-space: normal }
.starts small { font-size: 0.8rem; font-weight: 400; color: inherit }
.starts .saved { grid-column: 1 / -1 }
.open-record, .practice { min-height: 2.75rem; padding-inline: 1.25rem }
.home .open-record { margin-block: -1.4rem 0.5rem }
.summary button, .practice { justify-self: start }

.field h1 { font-size: 2.2rem; line-height: 1.1 }
.field .caption button { min-height: 2.9rem; min-width: 2.9rem }
.field .caption { flex-wrap: wrap; justify-content: start; gap: 0.5rem clamp(0.25rem, 2vw, 0.75rem) }
.field .caption .ghost { padding-inline: 0.4rem; font-size: 0.9rem }
.field .caption .primary { max-width: 100%; white-space: normal; margin-left: auto; padding-inline: clamp(0.75rem, 3vw, 1.5rem) }
.field .caption p { flex: 1 }
.keys { margin-top: auto; font-size: 0.85rem; padding-bottom: 1.5rem }
.progress { color: var(--faded); font-weight: 400 }
.progress progress { width: 100% }
.latest { display: grid; grid-template-columns: 5rem 1fr; gap: 1rem; align-items: center; color: var(--faded) }
.latest strong { display: block; font: 500 1.3rem var(--font-heading); color: var(--chalk) }

.map { position: relative; aspect-ratio: 5 / 4; overflow: hidden; border-radius: var(--radius) }
.map canvas { position: absolute; inset: 0; width: 100%; height: 100% }
.locator { order: -1; max-width: max(12rem, (100dvh - 28rem) * 1.25); margin-bottom: 0.75rem }
.quadrat.briefing { display: grid; grid-template: auto 1fr / 100%; aspect-ratio: auto; min-height: var(--patch); background: var(--raised) }
.briefing-words { display: grid; gap: 0.25rem; align-content: center; padding: 0.75rem clamp(1rem, 3vw, 1.5rem) }
.briefing-words h2 { font-size: clamp(1.3rem, 4vmin, 1.7rem) }

@media (hover: none) {
  .caption kbd, .keys { display: none }
}

/* Where a column beside the patch would leave it too little room, the column goes below. */
@media (max-width: 56rem) and (orientation: portrait), (max-width: 50rem) and (min-height: 32rem), (max-width: 40rem) {
  .desk {
    --patch: min(100vw - 1rem, 100dvh - 10rem);
    grid-template: "header" "stage" "panel" / var(--patch);
    gap: 0.9rem;
    padding: 1rem 0.5rem 2rem;
  }

  .locator { order: 0; max-width: none; margin-top: 0.75rem }
  .desk > header, .desk > .panel, .caption { padding-inline: 0.5rem }
}

/* On a phone that's held sideways, the patch takes the whole height and its buttons go beside it. */
@media (max-height: 32rem) and (orientation: landscape) {
  .desk {
    --patch: min(100dvh - 1rem, 50vw);
    grid-template: "stage header" auto "stage caption" auto "stage panel" 1fr / var(--patch) minmax(0, 27rem);
    gap: 0.5rem 1.25rem;
    padding: 0.5rem;
  }

  .desk > .stage { display: contents }
  .stage > .quadrat { grid-area: stage; align-self: start; position: sticky; top: 0.5rem }
  .stage > .caption { grid-area: caption }
  .locator, .keys { display: none }
  .quadrat.briefing { height: var(--patch); grid-template-rows: minmax(0, 1fr) auto }
  .briefing .map { height: 100%; max-width: 100%; justify-self: center }
}

/* A patch, and what's drawn over it. */

.quadrat {
  position: relative;
  aspect-ratio: 1;
  overflow: hidden;
  border-radius: var(--radius);
  background: #6f5f47;
  user-select: none;
}

.quadrat > canvas { display: block; width: 100%; height: 100% }
.quadrat.waved > .mud { opacity: 0; translate: -6% 0; transition: 220ms ease-in }
.quadrat > .mud { cursor: crosshair; touch-action: manipulation; -webkit-tap-highlight-color: transparent }
.quadrat > .mud:focus-visible { outline: 2px solid #f3ead866; outline-offset: -2px }
.cover { position: absolute; inset: 0; display: grid; place-content: center; padding: 1rem; text-align: center; color: var(--faded); background: var(--raised) }
.ring, .lifted, .cross, .sight { position: absolute; aspect-ratio: 1; translate: -50% -50%; pointer-events: none }

.ring {
  border: 3px solid var(--flag);
  border-radius: 50%;
  box-shadow: 0 0 0 200vmax #120e0866;
  animation: appear 200ms;
}

.sight { width: 6%; border: 2px solid var(--chalk); border-radius: 50%; box-shadow: 0 0 0 2px #000a }
.lifted { filter: drop-shadow(0 0.5rem 0.5rem #000a); animation: lift 450ms cubic-bezier(0.2, 1.5, 0.5, 1) }

.cross {
  --arm: transparent 45%, var(--chalk) 46% 54%, transparent 55%;
  width: max(3.5%, 1.25rem);
  background: linear-gradient(45deg, var(--arm)), linear-gradient(-45deg, var(--arm));
  filter: drop-shadow(0 1px 2px #000);
}

@keyframes appear { from { opacity: 0 } }
@keyframes lift { from { opacity: 0; scale: 0.5; rotate: -40deg } }

@media (prefers-reduced-motion: reduce) {
  .desk * { animation: none !important }
}

/* The final survey. */

.report { display: grid; grid-template-columns: 100%; gap: 3.5rem; max-width: 72rem; margin: auto; padding: 2.5rem 1.5rem 4rem }
.report > header, .side-by-side { display: grid; grid-template-columns: repeat(auto-fit, minmax(min(100%, 24rem), 1fr)); gap: 1.5rem 3rem }
.report > header { align-items: center; margin-bottom: -1.75rem }
.report section, .summary { display: grid; grid-template-columns: 100%; gap: 0.8rem; align-content: start }
.report h1 { font-size: clamp(2.1rem, 4.4vw, 3.4rem); line-height: 1.08; outline: none }
.report h2 { font-size: 1.8rem }
.report section > p { max-width: 48rem; line-height: 1.55 }
.timeline canvas { width: 100% }
.again .starts { max-width: 32rem }

.legend { display: flex; flex-wrap: wrap; gap: 0.25rem 1.25rem; margin-top: 0.5rem; font-size: 0.85rem }
.found { color: var(--found) }
.missed { color: var(--missed) }

.bars { display: grid; gap: 0.9rem; margin: 0; padding: 1.25rem 1.5rem 1.5rem; border-radius: var(--radius); background: var(--raised) }
.bars figcaption { font: 500 1.25rem var(--font-heading); color: var(--chalk) }
.bar { display: grid; grid-template-columns: 1fr auto; gap: 0.25rem; align-items: baseline }
.bar strong { font-size: 1.4rem; font-variant-numeric: tabular-nums }
.track { grid-column: 1 / -1; height: 0.7rem; border-radius: 3px; background: var(--rule) }
.track div { height: 100%; border-radius: inherit; background: var(--ground) }

/* The verdicts come straight after the headline, so on a phone they're above the map. */
.report > header { grid-auto-flow: dense }
.verdicts { grid-column: 1 / -1 }
.verdict { padding: 1.25rem 1.5rem 1.5rem; border-radius: var(--radius); background: var(--raised) }
.verdict h2 { font-size: 1.5rem; line-height: 1.2; color: var(--ground, var(--chalk)) }
.verdict ul { margin: 0; padding: 0; list-style: none; border-bottom: 1px solid var(--rule) }
.verdict li { display: flex; flex-wrap: wrap; justify-content: space-between; gap: 0 1rem; margin: 0; padding-block: 0.5rem; border-top: 1px solid var(--rule) }
.verdict strong { font-variant-numeric: tabular-nums }
.verdict .rule { font-size: 0.85rem }

.cards { display: grid; grid-template-columns: repeat(auto-fill, minmax(9.5rem, 1fr)); gap: 1.75rem 1rem; margin: 0.5rem 0 0; padding: 0; list-style: none }
.cards > li { margin: 0; font-size: 0.85rem }
.cards h3 { margin-top: 0.4rem; font-size: 1.15rem }
.cards h3 small { margin-left: 0.4rem; font: 0.8rem var(--font-sans); letter-spacing: 0; color: var(--faded); white-space: nowrap }
.twins .cards { grid-template-columns: repeat(auto-fill, minmax(min(100%, 19rem), 1fr)); column-gap: 2.5rem }
.twins .cards > li { display: grid; grid-template-columns: 1fr 1fr; gap: 0.4rem }
.twins .cards h3 { grid-column: 1 / -1 }
.twin .ground { margin-top: 0.3rem }
.close-up { display: block; width: 100%; padding: 0; overflow: hidden; border-radius: var(--radius); background: #6f5f47; cursor: zoom-in }
.close-up canvas { display: block; width: 100%; aspect-ratio: 1; transition: scale 200ms }
.close-up:hover canvas { scale: 1.08 }

dialog.viewer { display: grid; gap: 0.75rem; width: max(20rem, min(100dvh - 14.5rem, 50rem)); max-width: calc(100vw - 1rem); max-height: calc(100dvh - 1rem); padding: 1rem; background: var(--raised) }
.viewer > * { margin-block: 0 }
.viewer .latest { grid-template-columns: 3.5rem 1fr; font-size: 0.9rem }
.viewer .quadrat { width: 100% }

/* The zoom buttons go below the patch, where they can't hide any of it. */
.viewer .zoomable { display: grid; grid-template-columns: minmax(0, 1fr); gap: 0.5rem }
.viewer .zoomable-buttons { position: static; justify-content: end }

/* A low window has no room for that, so they and everything else go beside it. */
@media (max-height: 34rem) and (min-width: 34rem) {
  dialog.viewer {
    --patch: min(100dvh - 3.25rem, 100vw - 21rem);
    grid-template: "patch words" 1fr "patch buttons" auto / calc(var(--patch) + 2.5rem) minmax(0, 17rem);
    width: fit-content;
  }

  .viewer .latest { grid-area: words; align-self: start }
  .viewer .zoomable { grid-area: patch; grid-template-columns: var(--patch) auto; align-self: center }
  .viewer .zoomable-buttons { flex-direction: column }
  .viewer .row { grid-area: buttons }
  .viewer .alert { grid-column: 1 / -1 }
}

/* Your record. */

.record > .summary, .totals { margin-bottom: -1.75rem }
.record .lede { max-width: 48rem }
.record .back { margin: -1rem 0 0 -0.75rem }
.totals { display: grid; grid-template-columns: repeat(4, 1fr); gap: 1rem clamp(1rem, 3.75vw, 3rem); margin-top: 0 }
.totals > div { display: grid; align-content: space-between; padding-top: 0.6rem; border-top: 2px solid var(--ground, var(--rule)) }
.totals dt { font-size: 0.9rem; font-weight: 400; color: var(--faded) }
.totals .ground { white-space: nowrap }
.totals dd { margin: 0; font: 500 clamp(1.3rem, 3vw, 2.1rem) var(--font-heading); color: var(--chalk) }

@media (max-width: 40rem) {
  .report { gap: 2.5rem; padding: 1.5rem 1rem 3rem }
  .record > .summary, .totals { margin-bottom: -1rem }
  .totals { grid-template-columns: 1fr 1fr }
}
