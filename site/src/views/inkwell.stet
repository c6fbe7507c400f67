import ../state/game
import ../state/progress

// How much ink is in the drawing, with a drop for each unit in the bottle.
pub view Inkwell() {
  live used = game.shown_drawing.ink_used()

  <section aria-label="Ink">
    <div class="ledger">
      <p class="eyebrow">"Ink"</p>
      <p class="ink-count">
        <span><strong>"{@used}"</strong>" used"</span>" "
        <span>"{game.shown_drawing.ink_left} left"</span>
      </p>
      <div class="drops" aria-hidden="true">
        for unit in 1..=game.level.bottle {
          <i class="drop seal-{game.level.seal_for(unit).name}" class.spent={unit <= @used}></i>
        }
      </div>
      <ul class="targets">
        <li class="seal-gold">"Gold ≤ {game.level.par()}"</li>
        <li class="seal-silver">"Silver ≤ {game.level.silver_limit()}"</li>
        <li class="seal-bronze">"Bronze ≤ {game.level.bottle}"</li>
      </ul>
    </div>
    if progress.best_ink(game.number) is some(best) {
      <p class="best">
        <span>"Your best is {best}."</span>" "
        if progress.bests.drawing(game.number) != game.drawing {
          <button class="link" on.click={game.restore_best()}>"Bring it back"</button>
        }
      </p>
    }
  </section>
}
