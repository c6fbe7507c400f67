.ink-count { display: flex; align-items: baseline; justify-content: space-between; color: var(--haze) }
.ink-count strong { color: var(--paper); font: bold 2.4rem/1.15 var(--font-heading) }

.drops { display: grid; grid-template-columns: repeat(auto-fill, minmax(15px, 1fr)); gap: 8px 1px; margin-block: 0.6rem }

.drop {
  width: 11px;
  height: 11px;
  border: 1.5px solid var(--seal);
  border-radius: 0 50% 50%;
  opacity: 0.5;
  rotate: 45deg;
  transition: background 0.15s, opacity 0.15s;
}

.drop.spent { background: var(--seal); opacity: 1 }

.targets { display: flex; flex-wrap: wrap; gap: 0 0.8rem; padding: 0; font-size: 0.8rem; list-style: none }
.targets li { margin: 0; color: var(--seal) }
.best { margin-top: 0.4rem; color: var(--haze); font-size: 0.88rem }

/* Here this sits above the room, so it keeps to one line that never changes height. */
@media (width <= 1000px) {
  section { display: contents }
  .eyebrow, .drops { display: none }
  .ledger { display: flex; align-items: baseline; justify-content: space-between }
  .ink-count { gap: 0.6rem; margin: 0; font-size: 0.8rem }
  .ink-count strong { font-size: 1.3rem }
  .targets { gap: 0.4rem; margin: 0; font-size: 0.72rem }
  .best { order: 2 }
}
