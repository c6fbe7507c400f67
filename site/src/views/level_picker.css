nav {
  display: flex;
  gap: 4px;
  min-width: 0;
  padding-block: 4px;
  overflow-x: auto;
  scrollbar-width: thin;
}

/* The mask punches a stamp's perforations out of its edges. */
.stamp {
  flex: none;
  width: 36px;
  height: 42px;
  padding: 5px;
  border-radius: 0;
  background: #3b4670;
  color: var(--paper);
  font: bold 1rem var(--font-heading);
  mask:
    linear-gradient(#000 0 0) center / calc(100% - 6px) calc(100% - 6px) no-repeat,
    radial-gradient(circle, transparent 1.6px, #000 2px) -3px -3px / 6px 6px;
  transition: translate 0.15s;
}

.stamp span { display: grid; place-items: center; width: 100%; height: 100%; background: #252e55 }
.stamp:hover { translate: 0 -2px }
.stamp:focus-visible span { outline: 2px solid var(--gold) }
.stamp[aria-current="true"] { background: var(--paper); translate: 0 -3px }
.stamp .sealed { background: var(--seal); color: var(--ink) }

@media (width <= 520px) {
  nav { justify-content: space-between; gap: 2px }
  .stamp { width: 24px; height: 36px; padding: 3px; font-size: 0.85rem }
}
