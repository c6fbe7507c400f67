.sharing { display: flex; align-items: center; gap: 0.7rem; min-height: 2.6rem }
button { flex: none }
p { margin: 0; color: var(--haze); font-size: 0.88rem; line-height: 1.3 }

.envelope {
  width: 34rem;
  max-width: calc(100vw - 1.5rem);
  background:
    repeating-linear-gradient(135deg, #c8404c 0 18px, var(--paper) 0 30px, #3f66c0 0 48px, var(--paper) 0 60px)
      top / 100% 6px no-repeat,
    #1c2447;
}

header, .receipt { display: flex; align-items: center; justify-content: space-between; gap: 1rem }
h2 { color: var(--paper); font-size: 1.5rem }
textarea { width: 100%; max-height: 9rem; margin-block: 0.8rem; background: var(--paper); color: var(--ink); font: 0.85rem/1.4 monospace; word-break: break-all; resize: none }
.receipt p { color: var(--gold) }

@media (width <= 1000px) {
  .sharing { order: 1 }
}
