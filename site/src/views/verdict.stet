// Tells the player how the trial went, and what to do next.
import icons { Icon }
import ../rules/levels { LevelNumber, level_count, total_par }
import ../state/game
import ../state/progress
import ../state/replay
import ../wording

pub view Verdict() {
  live held = game.dispatch.held_guests()

  <section class="verdict" class.passed={replay.has_shown_success}>
    <div role="status">
      if replay.has_shown_success and game.is_building {
        <h3>"All delivered"</h3>
        <p>"The ink in your drawing will be a friend’s par."</p>
      } else if replay.has_shown_success {
        <Award/>
      } else if game.is_previewing {
        <h3>"Let go to send the mail"</h3>
        <p>"The dotted trails show where it will go."</p>
      } else if game.is_building and game.drawing.ramps.is_empty() {
        <h3>"Set up the room, then solve it"</h3>
        <p>"Move the hatches and trays, add girders, and draw ramps that deliver every parcel."</p>
      } else if game.drawing.ramps.is_empty() {
        <h3>"Drag in the room to draw a ramp"</h3>
        <p>
          "Land each parcel in its own tray. One that hits anything faster than its number breaks."
        </p>
      } else if replay.has_shown_all {
        <h3>"{game.dispatch.delivered_count()} of {game.dispatch.sent_count()} delivered"</h3>
        <p>"They all have to arrive with the same drawing."</p>
      } else {
        <h3>"The mail is on its way…"</h3>
        <p>"You needn’t wait to draw again."</p>
      }
      if not @held.is_empty() { <p class="holds">{wording.note_on_holds(@held)}</p> }
    </div>
    if replay.has_shown_success and game.place is :level(number) { <WayOnward number={number}/> }
  </section>
}

view Award() {
  live ink = game.drawing.ink_used()
  live seal = game.level.seal_for(@ink)

  <div class="award">
    <span class="wax seal-{@seal.name}"><Icon name={icons.mail_check}/></span>
    <h3>"All delivered: " <span>"{@seal.label} seal"</span></h3>
  </div>
  <p>{wording.appraisal_of(@ink, game.level)}</p>
}

view WayOnward(number: LevelNumber) {
  live next: Int? = if number < level_count { number + 1 } else { progress.first_unpassed }

  if progress.first_unpassed is none {
    <p class="finale">
      "With every level passed, you are hereby named " <strong>"Postmaster General"</strong>
      ". Your best drawings take {progress.total_ink} ink, and par is {total_par()}."
    </p>
  }
  if @next is some(next) {
    <button class="primary" on.click={game.open(:level(next))}>
      "Next level"<Icon name={icons.arrow_right}/>
    </button>
  }
}

// It's thumped down on the room, and then fades so that the player can go on trimming.
pub view Postmark() {
  if replay.has_shown_success {
    <div class="postmark" aria-hidden="true">"All delivered"</div>
  }
}
