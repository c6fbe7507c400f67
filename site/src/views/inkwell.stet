import ../state/game

// How much ink is in the drawing, with a drop for each unit in the bottle.
pub view Inkwell() {
  live used = game.shown_drawing.ink_used()

  <section aria-label="Ink">
    <div class="ledger">
      <p class="eyebrow">"Ink"</p>
      <p class="ink-count">
        <span><strong>"{@used}"</strong>" used"</span>" "
        <span>"{game.shown_drawing.ink_left} left"</span>
      </p>
      <div class="drops" aria-hidden="true">
        for unit in 1..=game.level.bottle {
          seal = if game.is_building { "none" } else { game.level.seal_for(unit).name }
          <i class="drop seal-{seal}" class.spent={unit <= @used}></i>
        }
      </div>
      if not game.is_building {
        <ul class="targets">
          <li class="seal-gold">"Gold ≤ {game.level.par()}"</li>
          <li class="seal-silver">"Silver ≤ {game.level.silver_limit()}"</li>
          <li class="seal-bronze">"Bronze ≤ {game.level.bottle}"</li>
        </ul>
      }
    </div>
    if game.best is some(best) {
      <p class="best">
        <span>"Your best is {best.ink_used()}."</span>" "
        if not best.looks_like(game.drawing) {
          <button class="link" on.click={game.restore_best()}>"Bring it back"</button>
        }
      </p>
    }
  </section>
}
