// The trainer's two tools: the clicker, and the pocket of treats.
import ../game
import ../rules/clicker { treat_window }
import ../rules/progress { full_pocket }
import ../rules/rehearsal { Exchange }

pub view Hands() {
  live value = game.rehearsal.clicker.value
  live pocket = game.rehearsal.pocket
  live exchange = game.rehearsal.exchange

  <section class="hands" aria-label="Your tools">
    <div class="tool">
      <button
        class="clicker"
        class.now={game.is_click_due}
        aria-label="Click"
        aria-keyshortcuts="C"
        disabled={not game.can_train}
        on.click={game.click()}
      >
        "Click" <kbd>"C"</kbd>
      </button>
      <div>
        <p>"Click’s value " <strong id="click-value">"{@value}"</strong></p>
        <div class="bar"><span style.width="{@value}%"></span></div>
      </div>
    </div>
    <div class="tool">
      <button
        class="treat"
        aria-label="Treat"
        aria-keyshortcuts="T"
        disabled={@pocket == 0 or not game.can_train}
        on.click={game.give_treat()}
      >
        "Treat" <kbd>"T"</kbd>
        <Countdown/>
      </button>
      <div>
        <p>"In your pocket " <strong id="pocket">"{@pocket}"</strong></p>
        <div class="crumbs">
          for crumb in 0..full_pocket(game.tour) { <span class.eaten={crumb >= @pocket}></span> }
        </div>
      </div>
    </div>
    <p class="news {@exchange.name}" role="status">{news(@exchange)}</p>
  </section>
}

// The time that's left to pay for a click.
view Countdown() {
  if game.rehearsal.clicker.owed_since is some(clicked) {
    <span
      class="countdown"
      style.width="{100 - (game.rehearsal.now - clicked) * 100 / treat_window}%"
    ></span>
  }
}

table news(exchange: Exchange) -> Str {
  :none_yet => "Click first, and then treat within three seconds."
  :owed     => "Now the treat!"
  :paid     => "Click, then food. She connects the two."
  :unpaid   => "No treat came. Empty clicks wear out their meaning."
  :snack    => "A free snack. With no click just before it, it teaches nothing."
}
