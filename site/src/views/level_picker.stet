import ../rules/levels { level_at, level_count }
import ../state/game
import ../state/progress

// A row of postage stamps, one for each level.
pub view LevelPicker() {
  <nav aria-label="Levels">
    for number in 1..=level_count {
      seal = progress.best_ink(number).map(ink => level_at(number).seal_for(ink))
      <button
        class="plain stamp"
        aria-label={
          if seal is some(won) { "Level {number}, {won.name} seal" } else { "Level {number}" }
        }
        aria-current={game.place == :level(number)}
        data-tip={level_at(number).title}
        on.click={game.open(:level(number))}
      >
        if seal is some(won) {
          <span class="sealed seal-{won.name}">"{number}"</span>
        } else {
          <span>"{number}"</span>
        }
      </button>
    }
  </nav>
}
