.verdict { display: grid; gap: 0.7rem; padding: 0.85rem; border: 1px solid #ffffff24; border-radius: 8px; background: #ffffff0d }
.verdict.passed { border-color: var(--gold) }
h3 { font-size: 1.12rem; line-height: 1.15 }
h3 span { display: block }
p { margin: 0.35rem 0 0; color: var(--haze); font-size: 0.88rem }
.holds { color: var(--gold) }
.finale { margin: 0; color: var(--paper) }
.finale strong { color: var(--gold) }
.award { display: flex; align-items: center; gap: 0.7rem; margin: 0 0 0.6rem }

.wax {
  display: grid;
  flex: none;
  place-items: center;
  width: 3rem;
  height: 3rem;
  border-radius: 52% 46% 55% 45% / 47% 54% 46% 53%;
  background: var(--seal);
  color: #402c08;
  box-shadow: inset 0 0 0 5px var(--seal), inset 0 1px 2px 6px #0006, 0 2px 6px #0008;
}

.postmark {
  position: absolute;
  top: 38%;
  justify-self: center;
  padding: 0.1em 0.5em;
  border: 0.16em double;
  border-radius: 0.25em;
  background: #f8f0dcd9;
  color: #1d7347;
  font: bold calc(var(--room) / 15) var(--font-heading);
  letter-spacing: 0.06em;
  text-transform: uppercase;
  opacity: 0;
  rotate: -9deg;
  pointer-events: none;
}

@media (prefers-reduced-motion: no-preference) {
  .postmark { animation: thump 2.2s }
}

@keyframes thump {
  0% { scale: 1.5 }
  8%, 75% { scale: 1; opacity: 1 }
}

/* In one column, a pass moves up to sit just under the tools. */
@media (width <= 1000px) {
  .verdict { order: 2 }
  .verdict.passed { order: 1; display: flex; flex-wrap: wrap; align-items: center; justify-content: space-between }
}
