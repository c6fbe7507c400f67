// The author's Share button, and the link that it gives.
import icons { Icon }
import widgets/dialog { Dialog }
import ../rules/link { obstacles_to_sharing }
import ../state/game
import ../state/workshop
import ../wording

pub view Sharing() {
  var address: Text? = none
  var was_copied: Bool? = none

  // This goes by the drawing itself, and never by a preview.
  live obstacles = obstacles_to_sharing(game.setup)

  action share() {
    restart if running

    @address = workshop.link_to_open_room()
    @was_copied = none
    if @address is some(address) { @was_copied = await Clipboard.write(address) }
  }

  <section class="sharing" aria-label="Sharing">
    <button
      class="primary"
      aria-describedby="sharing-note"
      disabled={not @obstacles.is_empty()}
      on.click={share()}
    >
      <Icon name={icons.send}/>"Share"
    </button>
    <p id="sharing-note">
      if @obstacles.is_empty() {
        "Ready to post, with a par of {game.drawing.ink_used()}."
      } else {
        {@obstacles.map(obstacle => wording.explain(obstacle)).join(" ")}
      }
    </p>
  </section>
  if @address is some(address) {
    <Dialog class="envelope" aria-label="Post this room" on.close={@address = none}>
      <header>
        <h2>"Post this room"</h2>
        <button class="quiet" on.click={@address = none}>"Close"</button>
      </header>
      <p>
        "Whoever opens this link gets the room as it is now, with your ink as par and your ramps as hints."
      </p>
      <textarea readonly aria-label="Link" value={address}></textarea>
      <div class="receipt">
        <p role="status">
          match @was_copied {
            some(true) => "The link has been copied."
            some(false) => "This browser wouldn’t copy the link. Select it, and copy it yourself."
            none => {}
          }
        </p>
        <button class="primary" on.click={share()}>
          <Icon name={icons.clipboard_copy}/>"Copy again"
        </button>
      </div>
    </Dialog>
  }
}
