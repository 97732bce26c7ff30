// Where she is on tour, what each show has paid, and the way home.
import fields
import extra/data_table
import ../questions
import ../rules/tour { Tour, Town, most_coins, shows_per_town }

// `children` go below the total.
pub view TourCard(tour: Tour, children: view()) {
  <section class="panel" aria-label="The tour">
    <h2 id="town">{tour.town.title}</h2>
    <p id="bill">
      "Town {Int(tour.town) + 1} of {Town.all.size}. The bill: {tour.town.bill.text()}."
    </p>
    <Takings tour={tour}/>
    <p class="total">
      "Coins so far " <strong id="total">"{tour.total()} of {most_coins}"</strong>
    </p>
    children()
  </section>
}

data Line { town: Text, first: Text, second: Text, third: Text }
Line is fields.Fields

fn line_for(tour: Tour, town: Town) -> Line {
  takings = tour.takings_in(town)
  cells =
    List.filled_by(shows_per_town, i => if takings.get(i) is some(coins) { "{coins}" } else { "–" })
  Line { town: town.title, first: cells[0], second: cells[1], third: cells[2] }
}

view Takings(tour: Tour) {
  live columns = [
    data_table.column("town", "Town", sortable: false),
    data_table.column("first", "Show 1", sortable: false, numeric: true),
    data_table.column("second", "Show 2", sortable: false, numeric: true),
    data_table.column("third", "Show 3", sortable: false, numeric: true),
  ]
  live table =
    data_table.table(Town.all.map(town => line_for(tour, town)), line => line.town, @columns)

  <data_table.Table table={@table} label="Each show’s coins" cards={false} class="tally takings"/>
}

// It only asks if the tour would be cut short. A finished one goes home by the coach's card.
pub view GoHome(tour: Tour) {
  if not tour.is_finished() {
    <button class="small" on.click={questions.ask(:go_home)}>"Go home"</button>
  }
}
