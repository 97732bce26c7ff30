// The Rat's Grand Finale: clicker-train a rat for a miniature show.
import ./game
import ./stage/scene { Scene }

view Page() {
  <main class="dark">
    <header><h1>"The Rat’s Grand Finale"</h1></header>
    <div class="stage">
      <Scene
        beat={game.session.beat}
        now={game.session.now}
        props={game.session.situation.props}
        has_treat={game.session.has_treat_waiting}
      />
    </div>
  </main>
}
