@import "stet/look";

@palette { color: #d8183c }

:root {
  --font-heading: "Iowan Old Style", "Palatino Linotype", Palatino, Georgia, serif;
  --radius: 10px;
  --night: #0d0f24;
  --paper: #fbf5e9;
  --ink: #2b2436;
  --faded-ink: #6b6073;
  background: var(--night);
}

/* The frame */

.game {
  display: grid;
  grid-template: auto minmax(0, 1fr) / minmax(0, 1fr);
  height: 100dvh;
  min-height: 34rem;
  padding: 0 1rem 1rem;
  background: var(--night);
  color: #eef1ff;
}

.masthead { display: flex; align-items: center; gap: 0.25rem; padding: 0.55rem 0 0.55rem 0.25rem }
.masthead h1 { margin: 0 auto 0 0; font-size: 1.6rem; white-space: nowrap }
.masthead em { color: #a9dcf7; font-weight: 400 }

main {
  display: grid;
  grid-template: "stage brief" auto "stage ticket" minmax(0, 1fr) / minmax(0, 1fr) 22rem;
  column-gap: 1rem;
}

/* The stage */

.stage {
  grid-area: stage;
  position: relative;
  display: flex;
  flex-direction: column;
  overflow: hidden;
  border-radius: 16px;
  background: #191c3c;
}

canvas { flex: 1 1 0; width: 100%; min-height: 0; touch-action: none; cursor: crosshair }

.advice { margin: 0; padding: 0.6rem 1rem 0; text-align: center; font-size: 1.05rem }
.advice.refused { color: #ffa9b6 }
.controls { display: flex; align-items: center; gap: 0.4rem; padding: 0.45rem 1rem 0.7rem }
.controls button { min-height: 2.75rem; white-space: nowrap }
.cuts { display: flex; align-items: center; gap: 0.6rem; margin: 0 auto 0 0; white-space: nowrap }
.cuts span { display: flex; gap: 0.35rem; padding-left: 0.25rem }
.cuts i { width: 0.4rem; height: 1.3rem; border-radius: 2px; background: #ffe08a; transform: skew(-20deg) }
.cuts i.spent { background: #3b4070 }

/* The order */

.paper { padding: 1.1rem 1.25rem; background: var(--paper); color: var(--ink) }
.brief { grid-area: brief; border-radius: 16px 16px 0 0 }
.brief h2 { margin: 0.1rem 0 0.3rem; font-size: 1.6rem }
.note { margin: 0; font: italic 1.08rem/1.3 var(--font-heading) }

/* Phones */

@media (max-width: 760px) {
  .game { height: auto; min-height: 100dvh; padding: 0 0.4rem 0.4rem }
  .masthead h1 { font-size: 1.25rem }
  main { grid-template: "brief" auto "stage" auto "ticket" 1fr / minmax(0, 1fr) }
  .brief { padding: 0.6rem 0.9rem }
  .brief h2 { margin: 0; font-size: 1.2rem }
  .note { font-size: 0.95rem }
  .stage { border-radius: 0 }
  canvas { flex: none; height: min(118vw, 72svh) }
  /* This has room for two lines, so that the buttons stay put. */
  .advice { min-height: 3.3rem; font-size: 0.92rem; align-content: center }
  .controls { gap: 0.1rem; padding-inline: 0.6rem }
  .controls .ghost span { position: absolute; clip-path: inset(50%) }
}
