// The coach at home: what to do now, and how far through the plan the rat is.
import ../game
import ../rules/bill { home_routine }
import ../rules/coach { Lesson, charged_value }
import ../rules/training { Training }
import ../rules/units { Percent }
import ./coach_card { CoachCard, OpenShow }

pub view Lessons() {
  live current = coach.lesson(game.rehearsal)
  live titles = Lesson.all.map(lesson => lesson.title(game.training))
  live done = Lesson.all.map(lesson => lesson.is_done(game.rehearsal))

  <CoachCard
    titles={@titles}
    done={@done}
    current={Int(@current)}
    advice={advice(@current, game.rat.title, game.training, game.rehearsal.clicker.value)}
  >
    <OpenShow is_ready={@current == :show}/>
    if game.can_go_on_tour {
      <button class="set-out primary" on.click={game.go_on_tour()}>"Go on tour"</button>
    }
  </CoachCard>
}

fn charging_advice(click_value: Percent) -> Text {
  if click_value == 0 {
    "But so far the click is only a noise. Click, then treat, until its value "
      + "reaches {charged_value}."
  } else {
    "The click means something to her, but it’s weak. Clicks with treats will bring its value "
      + "to {charged_value}."
  }
}

fn advice(lesson: Lesson, rat: Str, training: Training, click_value: Percent) -> Text {
  match lesson {
    :charge =>
      "{rat}’s act is a turn on the drum, a reach for the bell and a tug that opens the safe. "
        + charging_advice(click_value)
    :shape_tug => "Teach the last step first. When a tug is closer than her usual try, click and "
      + "treat. Let the others pass, since she’ll drift toward whatever you reward. "
      + "The clicker glows green when it’s time."
    :shape_reach =>
      "Now the step before. Click each reach that beats her usual one, until she rings "
        + "the bell every time."
    :link_reach => "Hold your click when she rings. Wait for her to go on and open the safe, and "
      + "click that. If she skips the bell, she gets nothing."
    :shape_turn =>
      "The first step comes last. Click each fuller turn, until she spins right round. "
        + "Whatever she did just before gets some credit too, so watch for superstitions."
    :link_turn if lesson.drill(training) is some(drill) =>
      "She has a habit of skipping the bell, so keep the safe covered for now. "
        + drill.what_to_click(home_routine)
    :link_turn =>
      "She knows the way from the bell, so a link to it will hold. Click only at the end "
        + "of a whole run: turn, reach, tug. It takes a few."
    :show => "{rat} is ready. More whole runs will make her surer. On the night there’s no clicker "
      + "and there are no treats, just one cue."
  }
}
