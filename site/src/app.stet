// Mail Chutes for the Embassy. README.md says how the files fit together.
import icons { Icon }
import widgets/dialog { ConfirmDialog }
import widgets/toasts { ToastList }
import widgets/tooltips { Tooltips }
import ./paint/brush { CanvasLettering, Lettering }
import ./rules/levels { level_count }
import ./state/commands
import ./state/game
import ./state/sound
import ./views/board { Board }
import ./views/builder { Builder }
import ./views/deliveries { Deliveries }
import ./views/fields { TitleField }
import ./views/help { Help }
import ./views/inkwell { Inkwell }
import ./views/level_picker { LevelPicker }
import ./views/sharing { Sharing }
import ./views/shelf { Workshop }
import ./views/toolbar { Toolbar }
import ./views/verdict { Postmark, Verdict }
import ./wording

with Lettering = CanvasLettering {}

view Page() {
  // If the page got shorter during a stroke, the browser might scroll the room from under it.
  var height_at_press = 0.0

  <div
    class="embassy dark"
    style.--height-at-press="{if game.gesture is none { 0.0 } else { @height_at_press }}px"
    on.pointerdown={@height_at_press = event.height}
    on.keydown={commands.hear(event)}
  >
    <header>
      <h1>"Mail Chutes " <small>"for the Embassy"</small></h1>
      <LevelPicker/>
      <Workshop/>
      <div class="extras"><SoundSwitch/><Help/></div>
    </header>
    <main>
      <div class="desk">
        <Memo/>

        // An entry takes effect as the next button is pressed, so these go above all that it can
        // resize.
        if game.is_building {
          <Builder key={game.place}/>
          <Sharing key={game.place}/>
        }
        <Inkwell/>
        <Verdict/>
      </div>
      <div class="easel">
        <Board/>
        <Postmark/>
        <Toolbar/>
      </div>
      <Deliveries/>
    </main>
    <ConfirmDialog/>
    <ToastList/>
    <Tooltips/>
  </div>
}

view Memo() {
  <section class="memo">
    <p class="eyebrow">
      if game.place is :level(number) {
        "Level {number} of {level_count}"
      } else if game.origin is some(origin) {
        "Workshop · {wording.name_of(origin)}"
      }
    </p>
    <h2 class.sr-only={game.is_building}>{game.level.title}</h2>
    match game.origin {
      none => <p>{game.level.memo}</p>
      some(:received) => <p>
        "Its author delivered everything with {game.level.par()} ink. Can you?"
      </p>
      some(:built) => <TitleField key={game.place}/>
    }
  </section>
}

view SoundSwitch() {
  <button
    class="ghost icon"
    aria-label="Sound"
    aria-pressed={sound.is_on}
    data-tip="Sound"
    on.click={sound.toggle()}
  >
    <Icon name={if sound.is_on { icons.volume_2 } else { icons.volume_x }}/>
  </button>
}
