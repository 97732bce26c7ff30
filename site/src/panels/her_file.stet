// Saving her to a file, and loading one. In the toolbar, these would push a phone's stage down.
import icons { Icon }
import uploads { FileButton }
import ../game
import ../questions
import ../rules/rat_file { RatFile }

pub view HerFile() {
  // Each refusal in a row gets a new alert, so that a screen reader says it again.
  var refusals = 0

  action choose(file: File) {
    restart if running

    if await read(file) is some(contents) {
      @refusals = 0
      questions.ask(:load(contents))
    } else {
      @refusals += 1
    }
  }

  <section class="panel" id="her-file">
    <h2>"Keep her in a file"</h2>
    <div class="buttons">
      <button class="small" on.click={download()}>
        <Icon name={icons.download}/>"Save to a file"
      </button>
      <FileButton class="small" multiple={false} on.files={for file in value { choose(file) }}>
        <Icon name={icons.folder_open}/>"Load a rat"
      </FileButton>
    </div>
    if @refusals > 0 {
      <p role="alert" key={@refusals}>"That isn't a rat that I can load."</p>
    }
  </section>
}

fn download() {
  name = rat_file.name(game.rat, game.rehearsal.day)
  text = rat_file.write(game.rat, game.rehearsal.progress())
  Files.download(Files.from_bytes(name, "application/json", text))
}

fn read(file: File) -> RatFile? {
  if Files.size(file) > rat_file.largest_size { return none }
  rat_file.read(try await Files.read_text(file))
}
