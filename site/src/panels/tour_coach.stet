// The coach on tour, who says what to teach but never when to click.
import ../game
import ../rules/bill { Bill }
import ../rules/coach { charged_value }
import ../rules/drills { Drill }
import ../rules/tour { Tour, shows_per_town }
import ../rules/units { Percent }
import ./coach_card { CoachCard, OpenShow, props_request }

pub view TourCoach(tour: Tour) {
  live plan = drills.plan(game.bill)
  live current = drills.current(game.training, game.bill)
  live words = advice(@current, game.bill, game.rehearsal.pocket, game.rehearsal.clicker.value)

  <CoachCard
    titles={@plan.map(drill => drill.title())}
    done={@plan.map(drill => drill.is_done(game.training, game.bill))}
    current={@plan.find(@current) else panic("it comes from the plan")}
    advice={@words}
  >
    if tour.next_show() is some(number) {
      <p id="next-show">"Show {number} of {shows_per_town} is next, and it counts."</p>
      <OpenShow is_ready={@current == :show or game.rehearsal.pocket == 0}/>
    } else {
      <p id="next-show">"She has given all {shows_per_town} shows here."</p>
      <button class="travel primary" on.click={game.travel_on()}>
        if tour.next_town() is some(town) { "Travel to {town.title}" } else { "Travel home" }
      </button>
    }
  </CoachCard>
}

fn advice(drill: Drill, bill: Bill, pocket: Int, click_value: Percent) -> Text {
  if pocket == 0 {
    return "There are no more treats in this town, so rest the clicker. She’ll perform with what "
      + "she knows."
  }

  "{props_request(drill.props())}. {drill.what_to_click(bill)} Treat every click.{on_click(click_value)}"
}

// There are too few treats to spend any on the click alone, and those for right moves charge it
// too.
fn on_click(value: Percent) -> Str {
  match value {
    0 => " So far the click is only a noise."
    _ if value < charged_value => " The click is weak, and treats will build it up."
    else => ""
  }
}
