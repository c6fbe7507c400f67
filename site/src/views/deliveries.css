.deliveries, ul { display: grid; grid-template-columns: minmax(0, 1fr); gap: 0.55rem }
ul { grid-template-columns: repeat(auto-fill, minmax(min(19rem, 100%), 1fr)); padding: 0; list-style: none }

.controls { display: flex; align-items: center; gap: 0.6rem }
.controls input { flex: 1; min-width: 0 }
.clock { min-width: 2.6rem; color: var(--haze); font-size: 0.85rem; font-variant-numeric: tabular-nums; text-align: end }

li {
  display: grid;
  grid-template-columns: minmax(0, 9fr) minmax(0, 10fr);
  gap: 0.6rem;
  align-items: center;
  margin: 0;
  padding: 0.5rem;
  border-radius: 8px;
  background: var(--paper);
  color: var(--ink);
  box-shadow: 0 4px 14px #0005;
}

.window { display: block; width: 100%; padding: 0; background: none; cursor: pointer; transition: scale 0.15s }
.window:hover { scale: 1.03 }
li:has([aria-pressed="true"]) { background: var(--tint); outline: 3px solid var(--owner) }

.report { display: grid; align-content: space-between; align-self: stretch; gap: 0.3rem }
.guest { display: flex; align-items: center; gap: 0.4rem }
.guest h3 { font-size: 1rem; line-height: 1.05 }
.guest p { margin: 0; color: #575c78; font-size: 0.75rem; line-height: 1.2 }

.knock p { margin: 0; display: flex; justify-content: space-between; font-size: 0.78rem; font-variant-numeric: tabular-nums }
.bar { position: relative; height: 6px; margin-block: 2px; border-radius: 3px; background: #1b235020 }
.bar div { height: 100%; border-radius: inherit; background: var(--owner) }
.bar::after { content: ""; position: absolute; inset: -2px auto -2px 80%; width: 2px; background: var(--ink) }

.outcome {
  padding: 0.15rem;
  border: 1.5px dashed;
  border-radius: 4px;
  color: #575c78;
  font-size: 0.72rem;
  font-weight: bold;
  letter-spacing: 0.08em;
  text-align: center;
  text-transform: uppercase;
}

.outcome.broken { border-style: solid; color: #b3122b }
.outcome.delivered { border-color: transparent; background: #1d7347; color: white }

/* With fewer guests, there's room for a larger picture of each. */
@media (width > 1100px) {
  .roomy li { --portrait: 3.4rem; grid-template-columns: minmax(0, 1fr) 7.8rem }
  .roomy .guest { flex-direction: column; gap: 0.2rem; text-align: center }
}
