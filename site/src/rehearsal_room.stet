// The screen where the rat is trained.
import ./game
import ./panels/best_tours { BestTours }
import ./panels/hands { Hands }
import ./panels/her_file { HerFile }
import ./panels/last_click { LastClick }
import ./panels/lessons { Lessons }
import ./panels/placard { Placard }
import ./panels/routine { Routine }
import ./panels/tour_card { GoHome, TourCard }
import ./panels/tour_coach { TourCoach }
import ./stage/caption { Caption }
import ./stage/flourishes { ClickRing }
import ./stage/scene { Scene }

pub view RehearsalRoom() {
  <div class="theater">
    <div class="center">
      <Stage/>
      <Hands/>
    </div>
    <aside>
      if game.tour is some(tour) {
        <TourCoach tour={tour}/>
      } else {
        <Lessons/>
      }
      <LastClick/>
      if game.tour is some(tour) { <TourCard tour={tour}><GoHome tour={tour}/></TourCard> }
    </aside>
    <div class="center">
      <Routine/>
      <HerFile/>
      <BestTours/>
    </div>
  </div>
}

view Stage() {
  rehearsal = game.rehearsal

  <div id="stage" class="stage" tabindex="-1">
    <Scene
      beat={rehearsal.beat}
      now={rehearsal.now}
      props={rehearsal.situation.props}
      town={rehearsal.tour?.town}
      has_treat={rehearsal.has_treat_waiting}
    >
      if rehearsal.last_click is some(click) {
        <ClickRing feet={rehearsal.beat.place(rehearsal.now)} age={rehearsal.now - click.time}/>
      }
    </Scene>
    if rehearsal.act_under_way() is some(act) {
      <Caption
        act={act}
        feet={rehearsal.beat.to}
        training={rehearsal.training}
        is_click_due={game.is_click_due}
        is_plain={rehearsal.tour is not none}
        is_clicked={rehearsal.has_clicked_this_beat()}
      />
    }
    <Placard/>
  </div>
}
