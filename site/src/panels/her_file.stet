// Saving her to a file. It's kept out of the toolbar, where it would push a phone's stage down.
import icons { Icon }
import ../game

pub view HerFile() {
  <section class="panel" id="her-file">
    <h2>"Keep her in a file"</h2>
    <div class="buttons">
      <button class="small" on.click={game.save_to_file()}>
        <Icon name={icons.download}/>"Save to a file"
      </button>
    </div>
  </section>
}
