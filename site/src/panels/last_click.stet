// Shows what the latest click was credited to.
import ../game
import ../rules/credit { Credit }

pub view LastClick() {
  live last_click = game.rehearsal.last_click

  <section class="panel" id="last-click">
    <h2>"What your last click marked"</h2>
    match @last_click {
      none => <p>"A click credits what she did just before it. The latest action gets the most."</p>
      some(click) if click.value == 0 => <p>"Nothing. That click was only a noise to her."</p>
      some(click) if click.credits.is_empty() => <p>"Nothing. No action was fresh in her mind."</p>
      some(click) => <ol>
        for i, credit in click.credits key i {
          <Share credit={credit} age={click.time - credit.deed.begins}/>
        }
      </ol>
    }
  </section>
}

view Share(credit: Credit, age: Int) {
  <li class.quirk={credit.deed.act is :fidget(_)}>
    <b>{credit.deed.act.title()}</b>
    <small>"{(F64(age) / 1000.0).to_fixed(1)} s before"</small>
    <div class="bar"><span style.width="{credit.amount}%"></span></div>
    <strong>"+{credit.amount}"</strong>
  </li>
}
