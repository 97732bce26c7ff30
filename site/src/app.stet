// The Rat's Grand Finale: clicker-train a rat for a miniature show.
import icons { Icon }
import widgets/dialog { ConfirmDialog }
import widgets/shortcuts { Command }
import ./clock
import ./game
import ./questions
import ./rehearsal_room { RehearsalRoom }
import ./rules/box_office
import ./rules/rat_file { RatFile }
import ./rules/rehearsal { Rehearsal }
import ./rules/scrapbook { Scrapbook }
import ./rules/tour { Tour }
import ./rules/training { Training }
import ./saving
import ./show_night { ShowNight }
import ./shows
import ./sound
import ./soundtrack { Soundtrack }
import ./speaker { Speaker, WebAudio }

with Speaker = WebAudio {}

// No handler, action or task can teach her anything but by a click.
claim never uses Training.learn except [Rehearsal.click]

// Nor can one add to the takings or the scrapbook, except by a cue.
claim never uses Tour.count_show except [box_office.cue]
claim never uses Scrapbook.add except [box_office.cue]

// A file replaces her only if it was read as a good one, and only after a yes.
claim before game.load(file) {
  any rat_file.read(_) returned found { found == file }
}

claim before game.load(_) { dialog.confirm returned true }
claim never uses RatFile.progress except [game.load]

// Nor does she retire, or a tour end early, without a yes.
claim before game.start_new_rat() { dialog.confirm returned true }
claim before game.go_home() { dialog.confirm returned true }

// Every save goes by the one way that also replaces unreadable text.
claim never uses Storage.set except [saving.store, sound.toggle]

type Shortcut = click | treat | pause

const commands = [
  Command { id: Shortcut.click, label: "Click", keys: "c" },
  Command { id: Shortcut.treat, label: "Give a treat", keys: "t" },
  Command { id: Shortcut.pause, label: "Pause", keys: "p" },
]

var listener = shortcuts.Listener()

fn press(key: KeyEvent) {
  // A key that's held down mustn't empty the pocket, or wear out the click.
  if key.repeat { return }
  match @listener.press(key, commands) else return {
    :click => game.click()
    :treat => game.give_treat()
    :pause => clock.toggle_pause()
  }
}

view Page() {
  <main class="dark coat-{game.rat.name}" on.keydown={press(event)}>
    <header>
      <h1>"The Rat’s Grand Finale"</h1>
      <p id="day">"Day {game.rehearsal.day} with {game.rat.title}"</p>
      <Toolbar/>
    </header>
    if saving.has_lost_save { <LostSave/> }
    if shows.performance is some(performance) {
      <ShowNight performance={performance}/>
    } else {
      <RehearsalRoom/>
    }
    <ConfirmDialog/>
    <Soundtrack/>
  </main>
}

// It takes up room of its own, since a toast would cover the stage or the clicker on a phone.
view LostSave() {
  <div class="alert warning lost-save">
    <p role="alert">"Your saved rat couldn’t be read, so you’re starting afresh with Fig."</p>
    <button class="ghost small" on.click={saving.dismiss_lost_save()}>"Dismiss"</button>
  </div>
}

view Toolbar() {
  <div class="toolbar">
    if not shows.is_open {
      <Toggle label="Pause" is_on={clock.is_paused} on.toggle={clock.toggle_pause()}>
        <Icon name={icons.pause}/>
      </Toggle>
      <Toggle label="Slow" is_on={clock.is_slow} on.toggle={clock.toggle_slow()}>
        <Icon name={icons.snail}/>
      </Toggle>
      <button class="ghost small" on.click={questions.ask(:new_rat)}>
        <Icon name={icons.rat}/>"New rat"
      </button>
    }
    <Toggle label="Mute" is_on={sound.is_muted} on.toggle={sound.toggle()}>
      <Icon name={icons.volume_x}/>
    </Toggle>
  </div>
}

view Toggle(label: Str, is_on: Bool, on.toggle, children: view()) {
  <button class="ghost small" aria-pressed={is_on} on.click={on.toggle()}>
    children()
    {label}
  </button>
}
