// A label over the rat that names what she's doing. It's HTML, so that it stays legible on a phone.
import ../rules/beat { Place }
import ../rules/moves { Act }
import ../rules/training { Training }
import ../rules/units { Percent }
import ./scenery { height, width }

table Comparison | label: Str {
  whole          | "The whole trick!"
  closer         | "Closer than usual!"
  no_closer      | "No closer"
}

fn compare(closeness: Percent, usual: Percent) -> Comparison {
  if closeness == 100 { :whole } else if closeness > usual { :closer } else { :no_closer }
}

// A plain one doesn't praise the move or light up, which could be taken as a signal to click.
pub view Caption(
  act: Act,
  feet: Place,
  training: Training,
  is_click_due: Bool,
  is_plain: Bool,
  is_clicked: Bool,
) {
  headroom = if act is :attempt(:turn | :reach, _) { 190.0 } else { 135.0 }

  <div
    class="caption"
    class.due={is_click_due}
    class.clicked={is_clicked and not is_plain}
    style.left="{(feet.x + 25.0) / width * 100.0}%"
    style.top="{(feet.y - headroom) / height * 100.0}%"
  >
    <strong>{act.title()}</strong>
    if not is_plain and act is :attempt(trick, closeness) {
      comparison = compare(closeness, training.skill(trick))
      <div class="bar {comparison.name}">
        <span style.width="{closeness}%"></span>
        <i style.left="{training.skill(trick)}%"></i>
      </div>
      if not is_clicked {
        <small class={comparison.name}>{comparison.label}</small>
      }
    }
    if is_clicked { <small>"Clicked"</small> }
  </div>
}
