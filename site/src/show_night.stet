// The screen where she performs. There's no clicker here, only the cue.
import icons { Icon }
import ./game
import ./rules/bill { Bill }
import ./rules/moves { Trick }
import ./rules/performance { Performance, Phase }
import ./rules/review
import ./rules/show { Mark, Score, most_moves }
import ./stage/house { Audience, Confetti, Curtain, Spotlight }
import ./stage/scene { Scene }

pub view ShowNight(performance: Performance) {
  live score = performance.score()
  live is_triumph = performance.has_full_marks()
  live seen = performance.seen()

  <div class="theater">
    <div class="center">
      <div class="stage">
        <Scene
          beat={performance.beat}
          now={performance.now}
          props={Trick.all}
          is_in_costume={true}
          has_confetti={@is_triumph}
          is_safe_open={performance.is_safe_open()}
        >
          <Spotlight feet={performance.beat.place(performance.now)} are_lights_up={@is_triumph}/>
          <Curtain/>
        </Scene>
        <Audience is_cheering={@is_triumph}/>
      </div>
      <Controls phase={performance.phase}/>
    </div>
    <aside>
      <article class="paper">
        <p class="masthead">"The Wainscot Gazette"</p>
        <Story phase={performance.phase} marks={@seen} bill={performance.bill}/>
        <Scoreboard score={@score} bill={performance.bill}/>
        <Moves marks={@seen}/>
      </article>
    </aside>
  </div>
}

view Controls(phase: Phase) {
  <div class="controls" tabindex="-1">
    match phase {
      :waiting => <button class="grand" autofocus on.click={game.give_cue()}>"Give the cue"</button>
      :playing => <p>"It’s all up to {game.rat.title} now."</p>
      :over => <button class="grand" on.click={game.open_show()}>"Encore"</button>
    }
    <button class="ghost" on.click={game.leave_show()}>"Back to rehearsal"</button>
  </div>
}

view Story(phase: Phase, marks: [Mark], bill: Bill) {
  <div class="story" aria-live="polite">
    if phase == :over {
      notice = review.write(game.rat.title, marks, game.training, bill)
      <h2>{notice.headline}</h2>
      <p>{notice.story}</p>
      <small id="cost">
        "Trained in {game.session.day.with_noun("day", "days")}, "
        "on {game.session.treats_given().with_noun("treat", "treats")}."
      </small>
    } else {
      <h2>"Tonight: the great {game.rat.title}"</h2>
      <p>
        "One cue, and no clicker. A step scores only if she completes it in order, "
        "and the band has music for {most_moves} moves."
      </p>
    }
  </div>
}

view Scoreboard(score: Score, bill: Bill) {
  <div class="stars">
    for i, trick in bill.steps key i {
      <span class.won={i < score}><Icon name={icons.star}/>{trick.title}</span>
    }
  </div>
  <p id="score" role="status">"{score} of {bill.steps.size} steps in order"</p>
}

view Moves(marks: [Mark]) {
  <ol>
    for i, mark in marks key i {
      <li class={mark.verdict.name}><b>{mark.act.title()}</b> <span>{mark.verdict.label}</span></li>
    }
  </ol>
}
