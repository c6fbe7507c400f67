.embassy {
  --room: clamp(22rem, min(100dvh - 10rem, 100vw - 39rem), 58rem);

  min-height: max(100dvh, var(--height-at-press));
  /* The verdict moves during a stroke, and the browser mustn't scroll to follow it. */
  overflow-anchor: none;
  padding: 0.9rem 1.5rem 0.75rem;
  color: var(--paper);
  background:
    repeating-linear-gradient(135deg, #c8404c 0 18px, var(--paper) 0 30px, #3f66c0 0 48px, var(--paper) 0 60px)
      top / 100% 6px no-repeat,
    radial-gradient(ellipse at 50% 40%, #27315e, var(--night) 75%);
}

header, main { max-width: calc(var(--room) + 44rem); margin-inline: auto }

header {
  display: flex;
  align-items: center;
  justify-content: space-between;
  gap: 0.25rem 1rem;
  margin-bottom: 0.9rem;
}

.extras { display: flex }
h1 { margin-right: auto; font-size: 1.6rem; white-space: nowrap }
h1 small { color: var(--gold); font: italic 1.05rem var(--font-heading) }

main {
  display: grid;
  grid-template-columns: minmax(0, 7fr) var(--room) minmax(0, 10fr);
  gap: 1.25rem;
  align-items: start;
}

.desk, .easel { display: grid; grid-template-columns: minmax(0, 1fr); gap: 1.25rem }
.easel { position: relative; gap: 0.75rem }

.memo h2 { margin-block: 0.3rem 0.5rem; font-size: 1.75rem; line-height: 1.1; white-space: pre-wrap; overflow-wrap: anywhere }
.memo h2 + p { color: var(--haze) }

/* In one column, the room comes after the level's memo and the ink, and the side views under that. */
@media (width <= 1000px) {
  .embassy { --room: clamp(16rem, 100dvh - 5rem, min(100vw - 1.25rem, 40rem)); padding-inline: 0.625rem }
  header, main { max-width: 40rem }
  header { flex-wrap: wrap; margin-bottom: 0.4rem; column-gap: 0 }
  header :global(nav) { order: 1; width: 100% }
  h1 { font-size: 1.3rem }
  h1 small { font-size: 0.95rem }
  main { grid-template-columns: minmax(0, 1fr); gap: 0.5rem }
  .desk { display: contents }
  .memo h2 { margin-block: 0.1rem; font-size: 1.35rem }
  .memo h2 + p { font-size: 0.88rem }
  .easel :global(canvas) { max-width: var(--room); margin-inline: auto }
}

/* Two lines of title leave space beside it for the workshop's button. */
@media (width <= 520px) {
  h1 { font-size: 1.2rem; line-height: 1 }
  h1 small { display: block; font-size: 0.85rem }
}
