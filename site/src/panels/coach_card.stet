// What the coach at home and the coach on tour have in common.
import icons { Icon }
import ../rules/moves { Trick }
import ../shows

// `done` has a flag for each of the lessons in `titles`, and `current` is a position among them.
pub view CoachCard(titles: [Text], done: [Bool], current: Int, advice: Str, children: view()) {
  <section class="paper">
    <div class="advice" aria-live="polite" tabindex="-1">
      <small>"Lesson {current + 1} of {titles.size}"</small>
      <h2 id="lesson">{titles[current]}</h2>
      <p>{advice}</p>
    </div>
    <ol>
      for i, title in titles key i {
        <li class.done={done[i]} class.current={i == current}>
          <span>
            if done[i] { <Icon name={icons.check}/> } else { "{i + 1}" }
          </span>
          {title}
        </li>
      }
    </ol>
    children()
  </section>
}

pub view OpenShow(is_ready: Bool) {
  <button class="open-show" class.primary={is_ready} on.click={shows.open()}>
    if is_ready { "Open the show" } else { "Open the show anyway" }
  </button>
}

pub fn props_request(props: [Trick]) -> Text {
  match props {
    [only] => "Set out just the {only.prop}"
    [first, second] => "Set out the {first.prop} and the {second.prop}"
    else => "Set out every prop"
  }
}
