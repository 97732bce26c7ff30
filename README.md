# The Rat's Grand Finale

A game about clicker training, in HTML and SVG. A rat potters about a toy theater, and you shape
her chance movements into an act: a **turn** on the drum, a **reach** for the bell, and a **tug**
that opens the safe. It's written in Stet, whose pages are experimental. It has been tried only in
Chromium.

    stet run --watch    # serves the page, and needs Node 22.15 or later
    stet test
    stet prove

## How to play

Press **C** to click, **T** to give a treat and **P** to pause, or use the buttons. **Slow** halves
the speed. A coach leads you through it in several minutes, and you're free to ignore the coach.

1. Click and then treat, until the click means food.
2. Set out one prop, and click each try that's closer than her usual one.
3. Start with the tug and work backward, linking each new trick to the ending that she knows.
4. Open the show, give one cue, and watch. Any twirls that your clicks happened to credit come too.
5. Take her on tour, where each town asks for its own act and every show counts.

## The rules, and what's proved

A *skill* is how close her usual try at a trick comes, and at 100 the trick is *mastered*. A *quirk*
is a twirl, sniff, groom or hop. Her *place* in the routine is the cue or her latest whole trick. A
*habit* is how much she favors a move at one place, from 0 to 100, and it's *firm* from 50. A *link*
is a habit of going on from one trick to another. A *credit* is what one action gets from a click.
The *bill* is the act that she's asked for: turn, reach and tug at home, and each town's own on
tour. What's proved here holds for every bill.

**A click credits only actions that came before it, with the latest getting the most.**
- Proved: she remembers each action from the moment that she begins it, until eight seconds pass, she
  has eaten or a new day starts. Only those actions get credit.
- Proved: the latest gets the click's whole value within 1.5 seconds, and steadily less after that.
  Each action before it gets half as much as the next, and none is skipped until that comes to 0.
- Proved: her habits and skills change by just what those credits call for. No habit grows and no
  skill changes for a move that she hasn't begun.
- Proved: a click never weakens the latest action's habit. A credit of 3 or more strengthens it,
  unless it's at 100 or is a blocked link (see below). If it grows from 0 on such a credit, it gains
  more than any other habit.
- Proved: in a clean run, with one move at each place, every step's habit gains on those same terms.
  A later step gains at least as much as an earlier one, unless it's blocked or was the stronger.
- Proved: the latest try moves its skill at least as far as an earlier try moves its own, unless the
  earlier one was further from her usual.
- The latest habit doesn't always *gain* the most, since a strong one has little left to gain. A
  click on a turn at 100 that also credits a new tug just before it leaves them at 100 and 12.

**Clicks without treats gradually lose their value.**
- Proved: a click goes unpaid if three seconds pass, you click again or a new day starts before its
  treat. That lowers the value, unless it's 0, by at most an eighth, rounded up. The next click
  teaches at the lower value, and the progress to be saved has it too.
- Proved: a treat in time raises the value unless it's 100, and no other treat does.
- Proved: a click worth 0 teaches nothing. Nor does a treat, a change of props, a new day or time.
- Only tested: the exact amounts that the value rises and falls by, and what the coach says of it.
  At 0 the click is "only a noise", from 1 to 59 it's weak, and from 60 the first lesson is done.

**The rat picks each step from her training.** Each move holds tickets in a lottery.
- Proved: every move that's open to her holds some, a stronger habit holds more, and a firm one holds
  over three times as many as an untaught move. A move's odds are its share of the tickets.
- Proved: in rehearsal and in a show, each move is drawn from the tickets for her place. She never
  goes to a covered prop, or repeats the quirk that she has just done.
- A try comes out near her skill, and a mastered trick never falls short. That's proved in rehearsal,
  even if a click changes her skill on her way to the prop. In a show it's only tested.
- Proved: a prop stays covered as time passes, through meals and into the next day.
- Only tested: that the draws are even, so that her picks come as often as those odds.

**The score counts only steps completed in order.**
- Proved: the audience sees nothing before the cue, and then each act once, as it comes to its height.
  As each act ends, she goes on to the next one or the show is over.
- Proved: the score is always that of the acts seen so far. It has a point for the bill's first step
  done whole, another for its second step after that, and another for a third step after that. An
  act is marked "counts" exactly when it raises the score.
- Proved: every other act gets its true mark too. A whole trick is "done already" if that step has
  scored, "out of order" if a step before it has yet to score, and "not on the bill" if the bill
  lacks it. A try that falls short is "unfinished". A quirk is a "superstition" if its habit at her
  place is 15 or more, and otherwise "distracted".
- Proved: her acts are drawn until the safe opens or there are 12. It's only tested that the show
  includes all of them.
- Only tested: the words that the page prints for those marks, and the review.

**Closer attempts shape a trick, and a chain grows from its end.**
- Proved: a click moves a skill toward her latest credited try at that trick, and never past it.
- Proved: a link to a trick is *blocked*, and can't grow, unless the trick is on the bill and, before
  the click, she had mastered it and knew the way on to the safe. Knowing the way means that each
  later step is mastered and firmly linked.
- Proved: at home the bill is turn, reach and tug.

**Each show on tour counts exactly once, and pays for the moves that she makes in it.** The proofs
cover one tab, between reloads.
- Proved: a cue is taken exactly when the show is waiting, is for this town's bill, and the town has
  had fewer than three. It adds that show's coins to the takings, and changes none of the earlier
  ones. A cue that's refused changes nothing.
- Proved: nothing after the cue changes what the show pays. That's 5, 3, 1 or 0 for the moves that
  the audience sees, as "The tour" below says.
- Proved: no click, treat, change of props or wait changes the tour or refills a town's pocket.
- Proved: she can set out exactly when she's at home with every trick mastered and both links firm,
  and travel on exactly when the town has had three shows. Arriving starts a new day with 12 treats,
  or 20 at home, and teaches her nothing.
- Proved: only a treat adds to her count of treats, and before day 1,000,000 none is lost from it.
- Proved: the twelfth cue, and no other, offers the tour to the scrapbook, with the rat and each
  town's coins. It goes in once, after every tour that did as well, and only the best five are kept.
- Proved: on tour the coach never signals the moment to click, and calls the bill firm exactly when
  it is.
- Only tested: that the cue is saved at once, that no reload or other tab undoes it, and that its own
  tab hides the coins. "Saving" below says when a save can still be lost.
- Only tested: the four towns' bills, that "New rat" keeps the scrapbook, and that the clicker and
  caption stay dark.
- Only tested: that the coach's advice makes each bill firm on 12 treats. It's tried on rats fresh
  from the lessons at home, and on rats with random habits and a click worth 60 or more.

**A loaded rat has exactly the training that she had when her file was made.**
- Proved: the text that's written for any rat, at home or on tour, reads back with the same name,
  skills, habits, click's value, day, pocket, props and count of treats. No file puts her on tour.
  A click that's still owed its treat is written as unpaid.
- Only tested: that the page downloads that text for the rat on stage, takes it back when it's
  chosen, carries on with all that it read, and saves her.

**Your rat is replaced only by a good file, and only after you've agreed.**
- Proved: the step that loads a rat runs only after a yes, and only with a rat whose file was
  accepted.
- Only tested: that choosing a file changes nothing before that step, which files are refused, the
  question's words, that another tab withdraws it, and that the scrapbook stays. No test can close a
  real file chooser, or make a file slow to read.

**Where the proofs stop.** They cover the rules in site/src/rules, and when the page may load a file.
It's only tested that the page draws what the rules say, and hands them the right rat, the time and
your presses. The compiler does check that the page teaches her only by a click, and adds to the
takings or the scrapbook only by a cue. A proof says nothing of a step that ends in an error, as it
would if the game's clock overflowed. The ranges of numbers are checked as the game runs.

The coach, the drawing, saving, the controls and the pace of time are only tested. Simulated trainers
play whole games, which show that following the coach makes a star, and that careless or late clicks
cost over twice the treats. Random sessions are compared, click by click, with a separate model of
the rules in rules/notebook.tests. Tests check which tones are played and when, but nothing checks
how they sound. The alerts for a lost save and a bad file haven't been tried with a real screen
reader.

## The tour

Once she has mastered all three tricks and both links are firm, the rehearsal offers **Go on tour**.

| Town | Its bill |
|-|-|
| Skirting Green | reach, tug |
| Pantry Cross | turn, tug |
| Upper Attic | reach, turn, tug |
| Wainscot Royal | turn, reach, tug |

- **The bill** replaces the home routine in the cards, the coach, the score, the marks and the
  review. She keeps her habits. A link to a trick can grow only if it's on the bill and, before the
  click, she had mastered it and knew the bill's way from it to the safe. A whole trick that the bill
  lacks is marked "not on the bill".
- **One day in each town.** Arriving starts a new day with exactly 12 treats, which aren't refilled.
  Travel teaches her nothing, and the review counts only treats that she was given. The coach says
  what to teach and which props to set out, but nothing signals the moment to click.
- **Three shows in each town,** and only then can she travel on. A show pays 5 coins for the bill and
  nothing else, 3 if her other moves are all "distracted", 1 if she completes it with any other mark,
  and 0 if she doesn't complete it.
- **A show counts from its cue,** exactly once, and pays for the moves that she makes in it. Its
  coins are saved then, and its own tab reveals them once it's over or has been left. Tabs share one
  tour.
- **The scrapbook** takes a tour at its twelfth cue, and keeps the best five. The earlier tour wins a
  tie. "Go home" ends a tour early, after asking, and records nothing. Coming home starts a new day
  with 20 treats. "New rat" and loading a file end a tour too, but keep the scrapbook.
- At home she learns and scores exactly as she did before there was a tour, and a save from then
  opens at home with an empty scrapbook.

## What was decided where the brief is silent

- "The latest gets the most" means credit, and not points of habit. What earlier actions gain isn't
  capped, and that's how a trained rat picks up superstitions.
- "In order" is strict. A reach and a tug with no turn before them score 0, though the safe opens.
  Quirks, repeats and unfinished tries between the steps cost nothing.
- An action counts as before the click once it has begun. Walking to a prop isn't yet a try.
- She starts again from the cue after a meal, after opening the safe and on a new day. A click can't
  credit anything from before her last meal, or from yesterday.
- Changing the props sends her back to the cue too, but she finishes a trick that she has set off on
  if its prop stays out. If that one is whole, she goes on from it.
- Habits change only with clicks, so leaving her alone does no harm. She never does one quirk twice
  running, though she may after a meal or a night's rest. The odds that the page shows are for when
  she hasn't just done one.
- The click that makes one link firm can't also start the link before it. That takes another click.
- Opening a show, giving the cue and "Back to rehearsal" each scroll the whole stage into sight, if
  it isn't. If that moves another button under your finger, the second half of a double tap is
  dropped. Both are only tested.
- If thumbs on "Click" and "Treat" overlap, neither press counts. Quick taps in turn all do.
- Muting stops all sound at once, and unmuting brings back every later sound, in every tab. A
  browser keeps a tab silent until something in it has been pressed.
- A show plays at its own pace, whether or not the rehearsal is paused or slow.
- Time in a hidden tab doesn't count beyond a quarter of a second, in rehearsal or in a show.
- A day at home lasts for 20 treats. There's no deadline, and shows there are free and pay nothing.
- Reloading, or opening the show, counts a click that's still owed its treat as unpaid.
- After a reload, a show or another tab's save, she starts from the cue with nothing fresh in her
  mind, as she does after a meal.
- When another tab saves, an open "New rat" question is withdrawn. If it has changed her training,
  an open show starts over and waits for its cue, unless it has been cued on tour.

On tour:

- A show that has been cued plays on, with the rat and the review that it began with, whatever
  another tab does, even "New rat". Any other open show closes if another tab cues, travels or ends
  the tour, so that nobody cues a different show from the one that they opened.
- Any save by another tab withdraws an open "Go home" question. After the twelfth cue there's only
  "Travel home", which doesn't ask.
- A show has no "Encore", so that a double click can't cue the next one.
- The caption only names her move, and says "Clicked" afterward. It has no praise or glow.
- The coach has no lesson for the click alone, since treats for right moves build it up too.
- A trick that the bill lacks can still become her habit on the cue, which isn't a link. A try at it
  that falls short is "unfinished".
- The props stay as they were when she travels. She comes home with the habits that the tour gave
  her, and needs both links firm to set out again.
- If her habit of going from the turn to the tug is 10 or more, the coach at home teaches "Link turn
  to reach", with the safe covered, in place of "Link the whole routine". It's only tested that,
  from any town, following the coach brings back "Go on tour" within a minute and a half for half of
  a hundred rats, and within five minutes for all. Those rats had followed the coach on tour too.

## Saving

Her progress is saved in the browser and shared by its tabs. These rules are only tested, except
where it says otherwise.

- The page never drops a saved rat without saying so, and it can read whatever it saves itself.
- A rat whom you've loaded or met is the saved rat, even over a damaged save, unless the page says
  that it couldn't save her.
- No save breaks the page. One with a figure out of range, such as a day above 1,000,000 or a fourth
  show in a town, counts as unreadable. The scrapbook is part of the save, and is lost with it.
- A save is also unreadable if it has a part that the game never writes, or lacks one that the game
  has always written. Saves from earlier versions still open.
- Damage that leaves a possible save, such as one digit for another, can't be noticed. Nor can the
  clean loss of a whole part that early saves lacked: the tour, the scrapbook or the unused treats.
- A tab reads the save again before it writes. If it had missed another tab's save, it catches up,
  and that one press is dropped.
- Proved: a new day adds one to the count, but keeps the number at day 1,000,000, and still fills the
  pocket and starts her from the cue.
- The review's count of treats goes by the day's number, so it leaves out the days that repeat.
- If the save can't be read, as the page opens or while it's open, the page starts afresh with Fig
  and says so. It does the same if the save is erased while it's open. At the next save, unreadable
  text is kept in the browser's storage as "grand-finale.unread".
- The notice is an alert for screen readers. It stays until it's dismissed, a rat is loaded in that
  tab or the page is reloaded, and covers nothing, so training goes on. A reload brings it back if
  nothing has been saved over the unreadable text. A first visit, a good save and "New rat" get none.

If the browser refuses to save, the page says so and play goes on, on tour too. A reload then goes
back to the last save, and so undoes any show since.

There are two limits, which no test tries. A browser that's killed may lose its last minute of saves,
and the page can't tell. And a browser has no lock on its storage, so of two tabs that save within a
few milliseconds of each other, one may be lost.

## Her file

The rehearsal has **Save to a file** and **Load a rat**, below the stage and the clicker. A show has
neither.

- **A file holds** her name, her three skills, all her habits, the click's value, the day, the treats
  in her pocket, the props that are out and the count of treats that she has been given. It's JSON,
  with a name such as `pearl-day-2.json`. It holds no scrapbook and no tour.
- **Saving** asks nothing and changes nothing in the game.
- **Loading** asks first, naming the rat who'll be replaced and the file's rat and day. Another tab's
  save withdraws the question. After a yes she starts from the cue with nothing fresh in her mind.
  She's the saved rat in every tab, the scrapbook stays, and this tab's notice of a lost save goes.
  A file can be loaded any number of times.
- **Any other file,** or one that's cut short or has a figure out of range, gets "That isn't a rat
  that I can load." as an alert, and no question. Cancelling the choice of a file says nothing.

Decided here, since the request for files didn't say:

- **A loaded rat is always at home.** If a file brought a tour back, loading it could undo a show,
  play one again, or put one tour in the scrapbook twice, and each show has to count exactly once. So
  a rat who was saved on tour loads at home, with the same day, pocket and count of treats. Loading
  ends any tour in this browser and records nothing, as "New rat" does. The question says so.
- A click that's still owed its treat is unpaid in the file, as it is after a reload. In the game it
  can still be paid.
- A file that lacks any of its fields isn't one of these. Nor is one of over 1 MB, which is refused
  unread, since a real one is under 400 bytes. The alert stays until a good file is chosen or a show
  is opened.
- After loading, the focus goes to the stage, since on a phone the buttons are far below it.
- A file that's still being read when you open a show or another question asks nothing.

## The code

In site/src, rules/ has the rules, with no vars or views. game.stet has the state, stage/ draws the
theater, and panels/ has the controls. rehearsal.stet and show_night.stet are the two screens.

It uses Stet's look, icons, dialog and shortcuts, and its data table for the takings and the
scrapbook, with sorting turned off since their order is fixed. It uses the file button from uploads,
but not the queue or the drop zone, since one small file is chosen and nothing is sent. It leaves out
toasts, since feedback on each click belongs in one fixed place beside the clicker, and no notice
may float over the stage or the clicker. It leaves out tabs, since leaving a show ends it. The credits
and the show's moves are short lists whose order is their meaning, so they aren't data tables.
