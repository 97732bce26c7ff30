// Where she is on tour, and the way home.
import ../game
import ../rules/tour { Tour, Town }

pub view TourCard(tour: Tour) {
  <section class="panel" aria-label="The tour">
    <h2 id="town">{tour.town.title}</h2>
    <p id="bill">
      "Town {Int(tour.town) + 1} of {Town.all.size}. The bill: {tour.town.bill.text()}."
    </p>
    <div class="row">
      <button class="ghost small" on.click={game.go_home()}>"Go home"</button>
    </div>
  </section>
}
