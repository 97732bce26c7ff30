// The coach's card: what to do now, and how far through the plan the rat is.
import icons { Icon }
import ../game
import ../rules/bill { home_routine }
import ../rules/coach { Lesson, charged_value }
import ../rules/moves { Trick }
import ../rules/training { Training }
import ../rules/units { Percent }
import ../shows

pub view Lessons() {
  live current = coach.lesson(game.rehearsal)
  live done = Lesson.all.map(lesson => lesson.is_done(game.rehearsal))

  <CoachCard
    titles={Lesson.all.map(lesson => lesson.title(game.training))}
    done={@done}
    current={Int(@current)}
    advice={advice(@current, game.rat.title, game.training, game.rehearsal.clicker.value)}
  >
    <OpenShow is_ready={@current == :show}/>
    if game.can_go_on_tour {
      <button class="set-out primary" on.click={game.go_on_tour()}>"Go on tour"</button>
    }
  </CoachCard>
}

pub view OpenShow(is_ready: Bool) {
  <button class="open-show" class.primary={is_ready} on.click={shows.open()}>
    if is_ready { "Open the show" } else { "Open the show anyway" }
  </button>
}

// `done` has a flag for each of the lessons in `titles`, and `current` is a position among them.
pub view CoachCard(titles: [Text], done: [Bool], current: Int, advice: Str, children: view()) {
  <section class="paper">
    <div class="advice" aria-live="polite" tabindex="-1">
      <small>"Lesson {current + 1} of {titles.size}"</small>
      <h2 id="lesson">{titles[current]}</h2>
      <p>{advice}</p>
    </div>
    <ol>
      for i, title in titles key i {
        <li class.done={done[i]} class.current={i == current}>
          <span>
            if done[i] { <Icon name={icons.check}/> } else { "{i + 1}" }
          </span>
          {title}
        </li>
      }
    </ol>
    children()
  </section>
}

// Offers to set the props that the lesson needs. It's on the stage, where the trainer is looking.
pub view Stagehand() {
  live current = coach.lesson(game.rehearsal)
  live props_to_set = coach.props_to_set(game.rehearsal)

  if @props_to_set is some(props) {
    <div class="placard paper">
      <p class="wide-only">"Next: " <b>{@current.title(game.training)}</b></p>
      <button class="primary" on.click={game.set_props(props)}>{props_request(props)}</button>
    </div>
  } else if @current == :show {
    <div class="placard paper">
      <p>"{game.rat.title} is ready!"</p>
      <button class="primary" on.click={shows.open()}>"Raise the curtain"</button>
    </div>
  }
}

pub fn props_request(props: [Trick]) -> Text {
  match props {
    [only] => "Set out just the {only.prop}"
    [first, second] => "Set out the {first.prop} and the {second.prop}"
    else => "Set out every prop"
  }
}

fn charging_advice(click_value: Percent) -> Text {
  if click_value == 0 {
    "But so far the click is only a noise. Click, then treat, until its value "
      + "reaches {charged_value}."
  } else {
    "The click means something to her, but it’s weak. Clicks with treats will bring its value "
      + "to {charged_value}."
  }
}

fn advice(lesson: Lesson, rat: Str, training: Training, click_value: Percent) -> Text {
  match lesson {
    :charge =>
      "{rat}’s act is a turn on the drum, a reach for the bell and a tug that opens the safe. "
        + charging_advice(click_value)
    :shape_tug => "Teach the last step first. When a tug is closer than her usual try, click and "
      + "treat. Let the others pass, since she’ll drift toward whatever you reward. "
      + "The clicker glows green when it’s time."
    :shape_reach =>
      "Now the step before. Click each reach that beats her usual one, until she rings "
        + "the bell every time."
    :link_reach => "Hold your click when she rings. Wait for her to go on and open the safe, and "
      + "click that. If she skips the bell, she gets nothing."
    :shape_turn =>
      "The first step comes last. Click each fuller turn, until she spins right round. "
        + "Whatever she did just before gets some credit too, so watch for superstitions."
    :link_turn if lesson.drill(training) is some(drill) =>
      "She has a habit of skipping the bell, so keep the safe covered for now. "
        + drill.what_to_click(home_routine)
    :link_turn =>
      "She knows the way from the bell, so a link to it will hold. Click only at the end "
        + "of a whole run: turn, reach, tug. It takes a few."
    :show => "{rat} is ready. More whole runs will make her surer. On the night there’s no clicker "
      + "and there are no treats, just one cue."
  }
}
