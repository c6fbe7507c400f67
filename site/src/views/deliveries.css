.deliveries, ul { display: grid; grid-template-columns: minmax(0, 1fr); gap: 0.55rem }
ul { padding: 0; list-style: none }

.controls { display: flex; align-items: center; gap: 0.6rem }
.controls input { flex: 1; min-width: 0 }
.clock { min-width: 2.6rem; color: var(--haze); font-size: 0.85rem; font-variant-numeric: tabular-nums; text-align: end }

li {
  /* This is the most that lets every side view fit in the window at once. */
  --picture: max(6rem, (100dvh - 7.5rem) / var(--guests) - 1.55rem);

  display: grid;
  grid-template-columns: min(47%, var(--picture)) minmax(0, 1fr);
  gap: 0.6rem;
  align-items: center;
  margin: 0;
  padding: 0.5rem;
  border-radius: 8px;
  background: var(--paper);
  color: var(--ink);
  box-shadow: 0 4px 14px #0005;
}

.window { display: block; width: 100%; padding: 0; background: none; cursor: pointer; transition: scale 0.15s }
.window:hover { scale: 1.03 }
li:has([aria-pressed="true"]) { background: var(--tint); outline: 3px solid var(--owner) }

.report { display: grid; align-content: space-between; align-self: stretch; gap: 0.2rem; line-height: 1.2 }
.guest { display: flex; align-items: center; gap: 0.4rem }
.guest h3 { font-size: 1rem; line-height: 1.05 }
.guest p { margin: 0; color: #575c78; font-size: 0.75rem; line-height: 1.2 }

.knock p { margin: 0; display: flex; justify-content: space-between; font-size: 0.78rem; font-variant-numeric: tabular-nums }
.bar { position: relative; height: 6px; margin-block: 2px; border-radius: 3px; background: #1b235020 }
.bar div { height: 100%; border-radius: inherit; background: var(--owner) }
.bar::after { content: ""; position: absolute; inset: -2px auto -2px 80%; width: 2px; background: var(--ink) }

/* The outcome's words don't set its width, so the switch stays put as they change. */
.slip { display: flex; flex-wrap: wrap; align-items: center; justify-content: center; gap: 0.2rem 0.35rem }
.hold { display: flex; align-items: center; justify-content: center; gap: 0.2rem; min-height: 24px; font-size: 0.78rem; font-weight: bold; cursor: pointer; user-select: none }
.hold input { margin: 0; align-self: center; translate: none }

.outcome {
  flex: 1 1 5.6rem;
  margin: 0;
  padding: 0.15rem;
  border: 1.5px dashed;
  border-radius: 4px;
  color: #575c78;
  font-size: 0.72rem;
  font-weight: bold;
  letter-spacing: 0.08em;
  text-align: center;
  text-transform: uppercase;
}

.outcome.broken { border-style: solid; color: #b3122b }
.outcome.delivered { border-color: transparent; background: #1d7347; color: white }

.held { background: #c9c7c4 }
.held :is(.window, .guest) { opacity: 0.6 }

/* This stands in for the hardest hit and its bar, so that a hold doesn't resize the card. */
.held .knock p { margin-top: calc(1lh + 10px) }
.held .outcome { border-style: solid; color: var(--ink) }

/* With fewer guests, there's room for a larger picture of each. */
@media (width > 1000px) and (height > 720px) {
  .roomy li { --portrait: 3.4rem; grid-template-columns: min(100% - 8.4rem, var(--picture)) minmax(0, 1fr) }
  .roomy .guest { flex-direction: column; gap: 0.2rem; text-align: center }
}

/* On a phone the side views sit in a row, so that they can all be watched at once. */
@media (width <= 1000px) {
  ul { grid-template-columns: none; grid-auto-columns: minmax(0, 1fr); grid-auto-flow: column; gap: 0.3rem }
  li { --portrait: 2rem; grid-template-columns: minmax(0, 1fr); grid-template-rows: auto 1fr; gap: 0.3rem; padding: 0.3rem }
  .deliveries, .controls { order: 1 }
  .report { grid-template-rows: auto 1fr auto }
  .slip { order: -1; gap: 0.3rem }
  .hold { flex: 1 1 100%; min-height: 44px; border-radius: 6px; background: #1b235014 }
  .guest { flex-wrap: wrap; align-content: start; justify-content: center; gap: 0.1rem 0.4rem; text-align: center }
  .guest h3 { font-size: 0.85rem }
  .knock p { flex-wrap: wrap; font-size: 0.7rem }
  .outcome { font-size: 0.65rem; letter-spacing: 0 }
}
