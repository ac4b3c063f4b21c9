@import "stet/look";

@palette { color: #d8183c }

:root {
  --font-heading: "Iowan Old Style", "Palatino Linotype", Palatino, Georgia, serif;
  --radius: 10px;
  --night: #0d0f24;
  --paper: #fbf5e9;
  --ink: #2b2436;
  --faded-ink: #6b6073;
  background: var(--night);
}

/* The frame */

.game {
  display: grid;
  grid-template: auto minmax(0, 1fr) / minmax(0, 1fr);
  height: 100dvh;
  min-height: 34rem;
  padding: 0 1rem 1rem;
  background: var(--night);
  color: #eef1ff;
}

.masthead { display: flex; align-items: center; gap: 0.25rem; padding: 0.55rem 0 0.55rem 0.25rem }
.masthead h1 { margin: 0 auto 0 0; font-size: 1.6rem; white-space: nowrap }
.ghost:hover:enabled { background: #ffffff1a }
.masthead em { color: #a9dcf7; font-weight: 400 }

main {
  display: grid;
  grid-template: "stage brief" auto "stage ticket" minmax(0, 1fr) / minmax(0, 1fr) 22rem;
  column-gap: 1rem;
}

/* The stage */

.stage {
  grid-area: stage;
  container-type: inline-size;
  position: relative;
  display: flex;
  flex-direction: column;
  overflow: hidden;
  border-radius: 16px;
  background: #191c3c;
}

.scene { position: relative; display: flex; flex: 1 1 0; flex-direction: column; min-height: 0 }
canvas { flex: 1 1 0; width: 100%; min-height: 0; touch-action: none; cursor: crosshair }

/* The canvas gives way to longer advice, so what's aligned with the bottom stays put. */
.tuning { display: flex; align-items: end }
.advice { flex: auto; margin: 0; padding: 0.6rem 1rem 0; text-align: center; font-size: 1.05rem }
.advice.refused { color: #ffa9b6 }

/* Beside the shifts it has room for two lines, so that the canvas keeps its size during a drag. */
.advice:has(+ .shifts) { min-height: 3.3rem; align-content: center; line-height: 1.25 }

.shifts { display: flex; flex: none; align-items: center; gap: 0.25rem; padding: 0.5rem 1rem 0 0; font-size: 0.85rem }
.shifts button { min-height: 2.75rem; padding: 0 0.7rem; background: #2b2f5c; touch-action: manipulation }
.shifts button:hover:enabled { background: #3b4070 }
.shifts .pick { flex: 0 1 2.25rem; width: 2.25rem; min-width: 0; padding: 0; border-color: transparent; background: none }
.shifts .pick[aria-pressed="true"]:enabled { background: #2ee6d6; color: var(--night); font-weight: 700 }
.controls { display: flex; align-items: center; gap: 0.4rem; padding: 0.45rem 1rem 0.7rem }
.controls button { min-height: 2.75rem; white-space: nowrap }
.cuts { display: flex; align-items: center; gap: 0.6rem; margin: 0 auto 0 0; white-space: nowrap }
.cuts span { display: flex; gap: 0.35rem; padding-left: 0.25rem }
.cuts i { width: 0.4rem; height: 1.3rem; border-radius: 2px; background: #ffe08a; transform: skew(-20deg) }
.cuts i.spent { background: #3b4070 }

.controls .primary { min-width: 10rem; background: #d8183c; color: white; font-size: 1.05rem; font-weight: 700 }
.controls .primary:hover { background: #e62a4d }

.scales {
  position: absolute;
  top: 0.7rem;
  left: 0.9rem;
  display: grid;
  grid-template-columns: auto 4.2em;
  gap: 0;
  margin: 0;
  padding: 0.3rem 0.7rem;
  border-radius: 10px;
  background: #171a3a;
  font-size: 0.9rem;
  font-variant-numeric: tabular-nums;
}

.scales dt { color: #c3c8ee; font: inherit }
.scales dd { margin: 0; font-weight: 700; text-align: end }

/* The order */

.paper { padding: 1.1rem 1.25rem; background: var(--paper); color: var(--ink) }
.brief { grid-area: brief; border-radius: 16px 16px 0 0 }
.paper h2 { margin: 0.1rem 0 0.3rem; font: 700 1.7rem/1.15 var(--font-heading) }
.note { margin: 0; font: italic 1.08rem/1.3 var(--font-heading) }
.unsaved { margin: 0; color: #b01230; font-size: 0.8rem; font-weight: 700 }

.ticket { grid-area: ticket; overflow-y: auto; padding-top: 0; border-radius: 0 0 16px 16px }

.paper h3, .eyebrow {
  margin: 0;
  color: var(--faded-ink);
  font-size: 0.72rem;
  font-weight: 700;
  letter-spacing: 0.09em;
  text-transform: uppercase;
}

.ticket h3 { margin: 1.1rem 0 0.6rem; padding-top: 0.9rem; border-top: 2px dashed #e0d3bb }
.ticket h3:first-child { margin-top: 0 }
.paper ul { margin: 0; padding: 0; list-style: none }

.tubs { display: grid; grid-template-columns: repeat(4, 1fr); gap: 0.35rem; padding-bottom: 0.3rem }

.tubs button {
  position: relative;
  display: grid;
  justify-content: center;
  justify-items: center;
  gap: 0;
  padding: 0.45rem 0 0.7rem;
  border: 1px solid #d9ccb4;
  border-radius: 10px;
  text-align: center;
}

.tubs small { color: inherit; font-size: 0.72rem; opacity: 0.8 }
.tubs [aria-pressed="true"] { border-color: #232650; background: #232650; color: white }

.tubs mark {
  position: absolute;
  bottom: -0.55rem;
  padding: 0 0.4rem;
  border-radius: 1rem;
  background: #ffd166;
  color: var(--ink);
  font-size: 0.7rem;
  font-weight: 700;
}

.tubs mark.passed { background: #5ee6a0 }

.angles li {
  display: flex;
  justify-content: space-between;
  margin: 0 -0.5rem;
  padding: 0.22rem 0.5rem;
  border-radius: 6px;
  color: var(--faded-ink);
  font-size: 0.88rem;
  font-variant-numeric: tabular-nums;
}

.angles .good { color: #0d6b3d; font-weight: 700 }
.angles .passes { background: #c9f2d9 }
.angles .landing { outline: 2px solid #232650; outline-offset: -2px }

.landing b {
  flex: none;
  align-self: center;
  padding: 0 0.3rem;
  border-radius: 1rem;
  background: #232650;
  color: white;
  font-size: 0.7rem;
}

.legend li { display: flex; align-items: center; gap: 0.55rem; margin: 0.3rem 0; font-size: 0.84rem }
.legend i { flex: none; width: 1.15rem; height: 1.15rem }
.bubble { border: 2px solid #232650; border-radius: 50%; background: linear-gradient(white 45%, #5aa5e6 0) }
.bubble.judged { border-color: #f07f2e #f07f2e #1fa866 #1fa866 }
.beam { background: linear-gradient(#f0b429, #f0b42940); clip-path: polygon(0 0, 100% 0, 70% 100%, 30% 100%) }
.arrow { background: #232650; clip-path: polygon(50% 10%, 100% 90%, 0 90%) }
.arc { border-top: 4px solid #7880bd; border-radius: 50%; translate: 0 30% }
.waterline { border-top: 2px dotted #2373b8; translate: 0 45% }
.bead { border-radius: 50%; background: #aab0e0; font: 700 0.7rem/1.15rem var(--font-sans); text-align: center }

/* The player's own orders */

.tools { display: flex; align-items: center; justify-content: space-between; gap: 0.5rem; margin-top: 0.3rem }

/* While it's being typed, a title keeps to one line, so that nothing below it moves. */
.brief h2.steady { overflow: hidden; text-overflow: ellipsis; white-space: pre }

.tools input { flex: 1; min-width: 0 }
.tools > button { flex: none }

.lacks li { margin: 0.3rem 0; font-size: 0.9rem }
.lacks .ready { color: #0d6b3d; font-weight: 700 }

.fields { position: relative; display: flex; align-items: end; gap: 0.4rem; margin: 0.55rem 0 }
.fields > * { flex: 1; min-width: 0 }
.fields label { margin: 0; font-size: 0.82rem; white-space: nowrap }
.fields label:not(:has([type="checkbox"])) { gap: 0.15rem; grid-template-columns: minmax(0, 1fr) }
.fields label:has([type="checkbox"]) { gap: 0.3rem; padding-block: 0.4rem }
.fields span { flex: none; align-self: center; font-size: 0.82rem; font-weight: 500 }
.fields .icon { flex: none }

/* It takes no room, so that a button doesn't move while it's being pressed. */
.objection {
  position: absolute;
  z-index: 1;
  inset: auto 0 calc(100% - 1.2rem);
  margin: 0;
  padding: 0.25rem 0.6rem;
  border-radius: 8px;
  background: #b01230;
  color: white;
  font-size: 0.85rem;
  pointer-events: none;
}

.fields:not(:has([type="number"], select, input:not([type]))) .objection { bottom: 100% }

/* Stars */

.star, .stars { display: inline-flex }
.star { color: #a89a80 }
.star svg { width: 1.15em; height: 1.15em }
.star.earned { color: #d9980a }
.star.earned svg { fill: #ffc93c }
.score { display: flex; align-items: center; gap: 0.35rem; margin: 0 0.5rem 0 0; white-space: nowrap }
.goals li { display: flex; align-items: center; gap: 0.5rem; margin: 0.3rem 0; font-size: 0.95rem }
.goals small { margin-left: auto; color: #0d6b3d; font-size: 0.88rem; font-weight: 700 }
.goals .short { color: #b8122f }

.served {
  position: absolute;
  top: 0.6rem;
  left: 50%;
  translate: -50%;
  display: flex;
  align-items: center;
  gap: 0.8rem;
  padding: 0.45rem 0.7rem 0.45rem 1rem;
  border-radius: 14px;
  box-shadow: 0 6px 30px #0008;
  font-size: 1.5rem;
  white-space: nowrap;
}

.served strong { font-family: var(--font-heading) }
.served button, .paper footer button { background: #eadfc8 }

@media (prefers-reduced-motion: no-preference) {
  .served, .served .earned { animation: pop 0.4s cubic-bezier(0.3, 1.7, 0.6, 1) backwards }
  .served .earned:nth-child(2) { animation-delay: 0.25s }
  .served .earned:nth-child(3) { animation-delay: 0.5s }
}

@keyframes pop { from { scale: 0.4; opacity: 0 } }

/* Dialogs */

/* They go over the canvas, where they cover no button, and a drag goes through them. */
.toasts { --toasts-inset: 12rem auto auto 50%; translate: -50% }
.toasts, .toast { pointer-events: none }
.toast button { pointer-events: auto }

dialog.paper h2, dialog .note { margin-bottom: 0.8rem }
dialog.help { width: 46rem; max-width: calc(100vw - 1rem) }
.help h2 { outline: none }
.help p { margin: 0 0 0.8rem; color: inherit; font-size: 1rem }
.help h3 { margin: 0.6rem 0 }
.help .legend li { margin: 0.8rem 0 }
dialog.book { width: 52rem; max-width: calc(100vw - 1rem) }
.orders { display: grid; grid-template-columns: repeat(auto-fill, minmax(8.2rem, 1fr)); gap: 0.5rem }

.orders .plain {
  display: flex;
  flex-direction: column;
  align-items: center;
  gap: 0.3rem;
  padding: 0.4rem 0.4rem 0.6rem;
  border-radius: 14px;
}

.orders [aria-current="true"] { background: #ffe7ad }
.orders .plain > svg { width: 100%; height: auto; border-radius: 10px; background: #232650 }
.own-heading { display: flex; align-items: center; gap: 0.6rem; margin: 1rem 0 0.6rem; padding-top: 0.9rem; border-top: 2px dashed #e0d3bb }
.own-heading button { margin-left: auto }
.own > div { display: grid; grid-template: 1fr auto / minmax(0, 1fr) }
.own { outline: none }
.own .plain { justify-content: start }
.own .ghost { color: var(--faded-ink) }
.own .ghost:hover:enabled { background: #eadfc8 }
.own b, .brief h2, dialog.confirm h2 { overflow-wrap: anywhere; white-space: pre-wrap }
.own b { max-width: 100%; text-align: center }
.trinket-stone { fill: #596273 }
.trinket-cork { fill: #cf9c5c }

/* A narrow stage */

@container (max-width: 860px) {
  /* There's no room for it beside the scales. */
  .served { top: auto; bottom: 0.2rem }
  .advice:has(+ .shifts) { font-size: 0.92rem }
}

@container (max-width: 760px) {
  .cuts { flex-direction: column; gap: 0.1rem; font-size: 0.8rem }
  .cuts i { height: 0.9rem }
  .tuning { flex-direction: column; align-items: stretch }
  .shifts { justify-content: center; padding: 0.25rem 0.6rem 0 }
  /* This has room for two lines, so that the buttons stay put. */
  .advice { min-height: 3.3rem; font-size: 0.92rem; align-content: center }
  .controls { gap: 0.1rem; padding-inline: 0.6rem }
  .controls .primary { flex: 0 1 8rem; min-width: 0; padding: 0 0.4rem; font-size: 0.9rem; white-space: normal }
  .served { width: calc(100% - 0.6rem); justify-content: space-between; font-size: 1.25rem }
  .scales { top: 0.3rem; left: 0.3rem; padding: 0.15rem 0.45rem; font-size: 0.75rem }
  .controls .ghost { flex-direction: column; gap: 0.1rem; padding: 0 0.35rem; font-size: 0.7rem }
  .controls .ghost svg { width: 1.1rem; height: 1.1rem }
}

@container (max-width: 330px) { .shifts span { position: absolute; clip-path: inset(50%) } }

/* Phones */

@media (max-width: 780px) {
  .game { height: auto; min-height: 100dvh; padding: 0 0.4rem 0.4rem }
  .masthead { gap: 0 }
  .masthead h1 { font-size: 1.2rem }
  .ghost { padding-inline: 0.6rem }
  main { grid-template: "brief" auto "stage" auto "ticket" 1fr / minmax(0, 1fr) }
  .brief { position: relative; padding: 0.6rem 0.9rem }
  /* It lies over the card's top edge, so that a shift that can't be saved moves no button. */
  .unsaved { position: absolute; inset: -0.5rem 0 auto; border-radius: 8px; background: #b01230; color: white; line-height: 1.1rem; text-align: center }
  .brief h2 { margin: 0; font-size: 1.2rem }
  .note { font-size: 0.95rem }
  .ticket h3:first-child { border: 0 }
  .stage { border-radius: 0 }
  .scene { flex: none }
  canvas { flex: none; height: clamp(19rem, 100svh - 17rem, 124vw) }
  /* Here longer advice pushes down what's below it, so the shifts go above, in room from the canvas. */
  .tuning { flex-direction: column-reverse; align-items: stretch }
  .shifts { justify-content: center; padding: 0.25rem 0.6rem 0 }
  .stage:has(.shifts) canvas { height: clamp(19rem, 100svh - 19.75rem, 124vw) }
  .advice:has(+ .shifts) { min-height: 2.8rem; padding-top: 0.35rem }
  .masthead .ghost span { position: absolute; clip-path: inset(50%) }
}
