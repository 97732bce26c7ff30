// The screen where the rat is trained.
import ./game
import ./panels/best_tours { BestTours }
import ./panels/hands { Hands }
import ./panels/her_file { HerFile }
import ./panels/last_click { LastClick }
import ./panels/lessons { Lessons, Stagehand }
import ./panels/routine { Routine }
import ./panels/tour_card { GoHome, TourCard }
import ./panels/tour_coach { TourCoach, TourStagehand }
import ./stage/caption { Caption }
import ./stage/flourishes { ClickRing }
import ./stage/scene { Scene }

pub view Rehearsal() {
  <div class="theater">
    <div class="center">
      <Stage/>
      <Hands/>
    </div>
    <aside>
      if game.tour is some(tour) {
        <TourCoach tour={tour}/>
      } else {
        <Lessons/>
      }
      <LastClick/>
      if game.tour is some(tour) { <TourCard tour={tour}><GoHome tour={tour}/></TourCard> }
    </aside>
    <div class="center">
      <Routine/>
      <HerFile/>
      <BestTours/>
    </div>
  </div>
}

view Stage() {
  session = game.session

  <div id="stage" class="stage" tabindex="-1">
    <Scene
      beat={session.beat}
      now={session.now}
      props={session.situation.props}
      town={session.tour?.town}
      has_treat={session.has_treat_waiting}
    >
      if session.last_click is some(click) {
        <ClickRing feet={session.beat.place(session.now)} age={session.now - click.time}/>
      }
    </Scene>
    if session.act_under_way() is some(act) {
      <Caption
        act={act}
        feet={session.beat.to}
        training={session.training}
        is_click_due={game.is_click_due}
        is_plain={session.tour is not none}
        is_clicked={session.has_clicked_this_beat()}
      />
    }
    if game.is_paused {
      <div class="placard paper">
        <p>"Paused."</p>
        <button class="primary" on.click={game.toggle_pause()}>"Carry on"</button>
      </div>
    } else if session.tour is some(tour) {
      <TourStagehand tour={tour}/>
    } else if session.pocket == 0 {
      <div class="placard paper">
        <p>"Your pocket is empty."</p>
        <button class="primary" on.click={game.start_next_day()}>
          "Start day {session.next_day()}"
        </button>
      </div>
    } else if session.exchange != :owed {
      <Stagehand/>
    }
  </div>
}
