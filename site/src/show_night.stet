// The screen where she performs. There's no clicker here, only the cue.
import icons { Icon }
import ./game
import ./panels/tour_card { TourCard }
import ./rules/bill { Bill }
import ./rules/moves { Trick }
import ./rules/pay { Pay }
import ./rules/performance { Performance, Phase }
import ./rules/review
import ./rules/show { Mark, Score, most_moves }
import ./rules/tour { shows_per_town }
import ./shows
import ./stage/house { Audience, Confetti, Curtain, Spotlight }
import ./stage/scene { Scene }

pub view ShowNight(performance: Performance) {
  live score = performance.score()
  live is_triumph = performance.has_full_marks()
  live seen = performance.seen()
  live pay = if performance.phase == :over and game.tour is not none {
    some(performance.pay())
  } else {
    none
  }

  <div class="theater">
    <div class="center">
      <div id="stage" class="stage">
        <Scene
          beat={performance.beat}
          now={performance.now}
          props={Trick.all}
          town={game.tour?.town}
          is_in_costume={true}
          has_confetti={@is_triumph}
          is_safe_open={performance.is_safe_open()}
        >
          <Spotlight feet={performance.beat.place(performance.now)} are_lights_up={@is_triumph}/>
          <Curtain/>
        </Scene>
        <Audience is_cheering={@is_triumph}/>
      </div>
      <Controls phase={performance.phase} pay={@pay}/>
    </div>
    <aside>
      <article class="paper">
        <p class="masthead">"The Wainscot Gazette"</p>
        <Story phase={performance.phase} marks={@seen} bill={performance.bill} pay={@pay}/>
        <Scoreboard score={@score} bill={performance.bill}/>
        <Moves marks={@seen}/>
      </article>
      if shows.revealed_tour is some(tour) { <TourCard tour={tour}></TourCard> }
    </aside>
  </div>
}

// A show on tour has no encore, where a second press would land on the cue of one that counts.
view Controls(phase: Phase, pay: Pay?) {
  <div class="controls" tabindex="-1">
    match phase {
      :waiting => <button class="grand" autofocus on.click={shows.give_cue()}>
        "Give the cue"
      </button>
      :playing => <p>"It’s all up to {game.rat.title} now."</p>
      :over if pay is some(earned) => <p>"{game.rat.title} takes {coins_of(earned)}."</p>
      :over => <button class="grand" on.click={shows.open()}>"Encore"</button>
    }
    if game.tour is some(tour) and tour.next_show() is some(number) {
      <p id="stakes">
        "Show {number} of {shows_per_town} in {tour.town.title}."
        if phase == :waiting { " It counts from your cue." }
      </p>
    }
    <button class="ghost" on.click={shows.leave()}>"Back to rehearsal"</button>
  </div>
}

fn coins_of(pay: Pay) -> Text { Int(pay.coins).with_noun("coin", "coins") }

view Story(phase: Phase, marks: [Mark], bill: Bill, pay: Pay?) {
  <div class="story" aria-live="polite">
    if phase == :over {
      notice = review.write(game.rat.title, marks, game.training, bill)
      <h2>{notice.headline}</h2>
      <p>{notice.story}</p>
      if pay is some(earned) {
        <p id="pay"><b>"{coins_of(earned)}."</b> " {earned.reason}"</p>
      }
      <small id="cost">
        "Trained in {game.rehearsal.day.with_noun("day", "days")}, "
        "on {game.rehearsal.treats_given.with_noun("treat", "treats")}."
      </small>
    } else {
      <h2>"Tonight: the great {game.rat.title}"</h2>
      <p>
        "One cue, and no clicker. A step scores only if she completes it in order, "
        "and the band has music for {most_moves} moves."
      </p>
    }
  </div>
}

view Scoreboard(score: Score, bill: Bill) {
  <div class="stars">
    for i, trick in bill.steps key i {
      <span class.won={i < score}><Icon name={icons.star}/>{trick.title}</span>
    }
  </div>
  <p id="score" role="status">"{score} of {bill.steps.size} steps in order"</p>
}

view Moves(marks: [Mark]) {
  <ol>
    for i, mark in marks key i {
      <li class={mark.verdict.name}><b>{mark.act.title()}</b> <span>{mark.verdict.label}</span></li>
    }
  </ol>
}
