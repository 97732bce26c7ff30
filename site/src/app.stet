// The Rat's Grand Finale: clicker-train a rat for a miniature show.
import icons { Icon }
import widgets/dialog { ConfirmDialog }
import widgets/shortcuts { Command }
import ./game
import ./rehearsal { Rehearsal }
import ./show_night { ShowNight }
import ./sound

type Shortcut = click | treat

const commands = [
  Command { id: Shortcut.click, label: "Click", keys: "c" },
  Command { id: Shortcut.treat, label: "Give a treat", keys: "t" },
]

var listener = shortcuts.Listener()
live is_show_night = game.performance is not none

fn press(key: KeyEvent) {
  // A key that's held down mustn't empty the pocket, or wear out the click.
  if key.repeat or @is_show_night { return }
  match @listener.press(key, commands) else return {
    :click => game.click()
    :treat => game.give_treat()
  }
}

view Page() {
  <main class="dark coat-{game.rat.name}" on.keydown={press(event)}>
    <header>
      <h1>"The Rat’s Grand Finale"</h1>
      <p id="day">"Day {game.session.day} with {game.rat.title}"</p>
      <div class="row end">
        <button class="ghost small" aria-pressed={sound.is_muted} on.click={sound.toggle()}>
          <Icon name={icons.volume_x}/>"Mute"
        </button>
        if not @is_show_night {
          <button class="ghost small" on.click={game.start_new_rat()}>"New rat"</button>
        }
      </div>
    </header>
    if game.performance is some(performance) {
      <ShowNight performance={performance}/>
    } else {
      <Rehearsal/>
    }
    <ConfirmDialog/>
  </main>
}
