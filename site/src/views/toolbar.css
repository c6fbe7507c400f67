.toolbar { container-type: inline-size; display: flex; flex-wrap: wrap; align-items: center; justify-content: space-between; gap: 0.4rem }
.toolbar > div { display: flex }
.tools { padding: 3px; border-radius: 11px; background: #0b1026 }
button { color: var(--paper) }
button:disabled { opacity: 0.35 }
button[aria-pressed="true"] { background: var(--paper); color: var(--ink) }

@container (width < 36rem) {
  button:not(.icon) { padding-inline: 0.5rem; font-size: 0.85rem }
  button:not(.icon) :global(svg) { display: none }
}

/* An author has five tools. */
@container (width < 41rem) {
  .crowded button:not(.icon) { padding-inline: 0.5rem; font-size: 0.85rem }
}

@container (width < 25rem) {
  .crowded > div { flex: 1 0 100%; justify-content: center }
  .crowded .tools button { flex: 1 }
}
