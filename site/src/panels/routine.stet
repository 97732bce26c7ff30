// What she knows of each step of the routine, with a switch for that step's prop.
import ../game
import ../rules/choice { Situation, chance }
import ../rules/moves { Move, Trick, all_moves }

pub view Routine() {
  <section aria-label="Her routine">
    <ol>
      for at, trick in game.bill.steps key trick { <Step at={at} trick={trick}/> }
      for trick in Trick.all {
        if not game.bill.steps.has(trick) { <LeftOut trick={trick}/> }
      }
    </ol>
    <p class="legend">
      "What she’d pick with every prop out:"
      <span><i class="right"></i>"the right trick"</span>
      <span><i class="wrong"></i>"another trick"</span>
      <span><i class="quirk"></i>"a quirk"</span>
    </p>
  </section>
}

fn set_prop(trick: Trick, is_out: Bool) {
  game.set_props(Trick.all.filter(it => if it == trick { is_out } else { game.props_out.has(it) }))
}

view PropSwitch(trick: Trick) {
  <label>
    <input
      type="checkbox"
      role="switch"
      checked={game.props_out.has(trick)}
      on.change={set_prop(trick, checked)}
    />
    {trick.prop}
  </label>
}

// A trick that the bill lacks is no step, but its prop still needs a switch.
view LeftOut(trick: Trick) {
  <li class="panel left-out">
    <header>
      <p>"The {trick.name} isn’t on this bill."</p>
      <PropSwitch trick={trick}/>
    </header>
    <small>"Its prop is still out in a show."</small>
  </li>
}

view Step(at: Int, trick: Trick) {
  skill = game.training.skill(trick)

  <li
    class="panel step-{trick.name}"
    class.linked={at > 0 and game.training.is_linked_to(trick, game.bill)}
  >
    <header>
      <h2>"{at + 1}. {trick.title}"</h2>
      <PropSwitch trick={trick}/>
    </header>
    <p>
      if skill == 100 { "Mastered" } else { "Her usual try" }
      <strong class="skill">"{skill}%"</strong>
    </p>
    <div class="bar"><span style.width="{skill}%"></span></div>
    <Odds trick={trick}/>
    if at > 0 and not game.training.knows_ending_from(trick, game.bill) {
      <small class="blocked">
        if skill < 100 {
          "It can’t link until it’s mastered."
        } else {
          "It has to link to the tug first."
        }
      </small>
    }
    for quirk in game.training.superstitions(game.bill.prompt_for(trick)) {
      <small class="superstition">"Superstition: {quirk.name}s first"</small>
    }
  </li>
}

// What she's likely to do at the moment when this trick is due.
view Odds(trick: Trick) {
  situation = Situation { prompt: game.bill.prompt_for(trick) }

  <p>
    {situation.prompt.title}
    <strong class="chance">"{chance(game.training, situation, :trick(trick))}% likely"</strong>
  </p>
  <div class="odds">
    for move in all_moves.sorted_by(it => it != :trick(trick)) key move.index() {
      <span
        class={kind(move, trick)}
        style.flex-grow={chance(game.training, situation, move)}
      ></span>
    }
  </div>
}

fn kind(move: Move, due: Trick) -> Literal {
  match move {
    :trick(trick) if trick == due => "right"
    :trick(_) => "wrong"
    :quirk(_) => "quirk"
  }
}
