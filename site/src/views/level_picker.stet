import ../rules/levels { level_at, level_count }
import ../state/game

// A row of postage stamps, one for each level.
pub view LevelPicker() {
  <nav aria-label="Levels">
    for number in 1..=level_count {
      <button
        class="plain stamp"
        aria-label="Level {number}"
        aria-current={number == game.number}
        data-tip={level_at(number).title}
        on.click={game.open(number)}
      >
        <span>"{number}"</span>
      </button>
    }
  </nav>
}
