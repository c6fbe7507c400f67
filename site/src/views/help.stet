import icons { Icon }
import widgets/dialog { Dialog }
import widgets/shortcuts
import ../rules/flight { seconds_allowed }
import ../state/commands

pub view Help() {
  var is_open = false

  <button
    class="ghost icon"
    aria-label="How to play"
    data-tip="How to play"
    on.click={@is_open = true}
  >
    <Icon name={icons.circle_question_mark}/>
  </button>
  if @is_open {
    <Dialog class="help" aria-label="Postal regulations" on.close={@is_open = false}>
      <header>
        <h2>"Postal regulations"</h2>
        <button class="quiet" on.click={@is_open = false}>"Close"</button>
      </header>
      <div class="pages">
        <Regulations/>
        <div>
          <shortcuts.Sheet commands={commands.all}/>
          <p>
            "To draw without a mouse, tab to the room. The arrow keys move, and Enter or Space starts and ends a stroke."
          </p>
        </div>
      </div>
      <WorkshopRules/>
    </Dialog>
  }
}

view Regulations() {
  <ol>
    <li>
      <strong>"One drawing serves everyone. "</strong>
      "A level is passed when every parcel comes to rest in its own tray, within {seconds_allowed} seconds, in the same trial."
    </li>
    <li>
      <strong>"Each parcel has its own down. "</strong>
      "Its side view is turned to match. Parcels never meet, but every ramp and tray is solid for all of them."
    </li>
    <li>
      <strong>"Mind the label. "</strong>
      "A parcel breaks if it hits anything, even its tray, faster than its number. Only the speed straight into the surface counts, so a glancing blow is gentle."
    </li>
    <li>
      <strong>"Ink is dear. "</strong>
      "A ramp costs its length in squares, rounded up, and erasing it gives all of that back. Match the postmaster’s par for a gold seal."
    </li>
    <li>
      <strong>"Mail can be held. "</strong>
      "To work on fewer deliveries, switch on Hold beside a side view. That parcel waits in its hatch, and the others fly just as before. At least one has to be sent, and nothing passes until you’ve pressed Hold again to release them all. Opening another level or room releases them too, and so does a reload."
    </li>
  </ol>
}

view WorkshopRules() {
  <h3>"The workshop"</h3>
  <ol class="annex" start="6">
    <li>
      <strong>"Build a room. "</strong>
      "In the Workshop, New room copies the open level or room. Give it a title, a bottle, and two to four guests. Move carries a hatch or a tray, and Girder draws up to 12 lines that cost no ink. Erase and Undo work on girders too."
    </li>
    <li>
      <strong>"Leave space. "</strong>
      "Trays stay inside the room, and can’t touch each other. A hatch keeps two squares from another, and one from every wall, girder, ramp and tray."
    </li>
    <li>
      <strong>"Solve it, then share it. "</strong>
      "Share gives you a link once your ramps deliver every parcel, so long as the room needs ramps at all. Your ink is your friend’s par, and your ramps are their hints."
    </li>
    <li>
      <strong>"Open a friend’s link. "</strong>
      "Its room joins your shelf, which holds 30 and is kept in this browser. It plays like a level, and you can copy it but not change it. Rooms don’t count toward Postmaster General."
    </li>
  </ol>
}
