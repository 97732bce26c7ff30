# The Rat's Grand Finale

This is a game about clicker training. A rat potters about a toy theater, and you shape her chance
movements into an act: a **turn** on the drum, a **reach** for the bell, and a **tug** that opens
the safe. It's a web page of HTML and SVG, written in Stet, whose pages are experimental.

## Running it

    stet run --watch    # serves the page at http://127.0.0.1:8080, and needs Node 22.15 or later
    stet test           # takes several minutes, and needs Chromium
    stet prove

## Playing it

Press **C** to click, **T** to give a treat and **P** to pause, or use the buttons. **Slow** halves
the speed, and **New rat** starts over with another rat. A coach leads you through these steps in
several minutes, and you're free to ignore it.

1. Click and then treat, until the click means food.
2. Set out one prop, and click each try that's closer than her usual one.
3. Start with the tug and work backward, linking each new trick to the ending that she knows.
4. Open the show, give one cue, and watch. Any twirls that your clicks happened to credit come too.
5. Press **Go on tour**. Each town asks for its own act, and every show counts.

Try this on your first visit, with each treat within three seconds of its click.

| You press | Click's value | In your pocket | The coach's lesson |
|-|-|-|-|
| nothing yet | 0 | 20 | Make the click mean food |
| C, then T | 30 | 19 | Make the click mean food |
| C, then T | 51 | 18 | Make the click mean food |
| C, then T | 66 | 17 | Shape the tug |
| C, then wait over three seconds | 58 | 17 | Make the click mean food |

## The rules

A *skill* is how close her usual try at a trick comes, and at 100 the trick is *mastered*. A *quirk*
is a twirl, sniff, groom or hop. Her *place* is the cue or her latest whole trick. A *habit* is how
much she favors a move at one place, from 0 to 100, and it's *firm* from 50. A *link* is a habit of
going on from one trick to another. The *bill* is the act that she's asked for.

Each subject below first lists what's **proved**, which holds for every bill. Its other rules are
**only tested**, apart from those named under "What isn't checked".

### The click's value

These are proved:
- A treat within three seconds of a click raises the value, unless it's 100. No other treat does.
- A click goes unpaid if three seconds pass, you click again or a new day starts before its treat.
  That lowers the value, unless it's 0, by at most an eighth, rounded up. The next click teaches at
  the lower value, and the progress to be saved has it too.
- A click worth 0 teaches nothing. Nor does a treat, a change of props, a new day or time.

The exact amounts of each rise and fall are only tested. So is the rule that reloading, or opening a
show, leaves a click unpaid if it's still owed its treat.

### What a click teaches

A click gives *credit* to actions that came before it, and the latest gets the most. These are
proved:
- She remembers each action from when she begins it, until eight seconds pass, she has eaten or a
  new day starts. Only those actions get credit.
- The latest gets the click's whole value within 1.5 seconds, and steadily less after that. Each
  action before it gets half as much as the next, and none is skipped until that comes to 0.
- Her habits and skills change by just what those credits call for. No habit grows and no skill
  changes for a move that she hasn't begun.
- A skill moves toward her latest credited try at that trick, and never past it. The latest try
  moves its skill at least as far as an earlier try moves its own, unless that was further from her
  usual.
- A link to a trick is *blocked*, and can't grow, unless the trick is on the bill and, before the
  click, she had mastered it and each later step, and the links between them were firm. So the click
  that makes one link firm can't also start the link before it.
- A click never weakens the latest action's habit. A credit of 3 or more strengthens it, unless it's
  at 100 or blocked. If it grows from 0 on such a credit, it gains more than any other habit.
- In a clean run, with one move at each place, every step's habit gains on those same terms. A later
  step gains at least as much as an earlier one, unless it's blocked or was the stronger.

Walking to a prop isn't yet a try. The most credit isn't always the biggest gain, since a strong
habit has little left to gain. A click on a turn at 100 that also credits a new tug just before it
leaves them at 100 and 12. What earlier actions gain isn't capped, which is how she picks up
superstitions. A trick that the bill lacks can still become her habit on the cue, since that isn't a
link.

### What she does

Each move holds tickets in a lottery. These are proved:
- Every move that's open to her holds some, a stronger habit holds more, and a firm one holds over
  three times as many as an untaught move. A move's odds are its share of the tickets.
- In rehearsal and in a show, each move is drawn from the tickets for her place. She never goes to a
  covered prop, or repeats the quirk that she has just done.
- In rehearsal, a try comes out near her skill and a mastered trick never falls short, even if a
  click changes her skill on her way to the prop.
- A prop stays covered as time passes, through meals and into the next day.

These are only tested:
- The draws are even, so her picks come as often as their odds. The page shows the odds for when she
  hasn't just done a quirk. Her tries follow her skill in a show too.
- She starts again from the cue after opening the safe. She also does so, with nothing fresh in her
  mind, after a meal, a night, a show, a reload, being loaded or another tab's save. She may then
  repeat her last quirk.
- Changing the props sends her back to the cue, but she finishes a trick that she has set off on if
  its prop stays out. If that one is whole, she goes on from it.

### Days and treats

A day at home lasts for 20 treats, and there's no deadline. These are proved:
- A new day adds one to the count, fills the pocket and starts her from the cue. At day 1,000,000 it
  keeps the same number.
- Only a treat adds to her count of treats, and before that last day none is lost from it.

It's only tested that a show's review gives that count, which leaves out the days that repeat.

### The coach

It's proved that on tour the coach never signals the moment to click, and calls the bill firm
exactly when it is. The rest is only tested:
- A click worth 0 is "only a noise", from 1 to 59 it's weak, and from 60 the first lesson is done.
- Following the coach makes a star, and careless or late clicks cost over twice the treats.
- If her habit of going from the turn to the tug is 10 or more, the coach at home teaches "Link turn
  to reach", with the safe covered, in place of "Link the whole routine".
- On tour the coach says what to teach and which props to set out. It has no lesson for the click
  alone, since treats for right moves build that up too. The clicker never glows, and the caption
  only names her move and says "Clicked" afterward.
- Its advice makes each town's bill firm on 12 treats. That's tried on rats fresh from the lessons
  at home, and on rats with random habits and a click worth 60 or more.
- Of a hundred rats who followed the coach on tour and came home from any town, half are ready to
  set out again within a minute and a half, and all within five minutes.

### A show

The score counts only steps completed in order. So at home a reach and a tug with no turn before
them score 0, though the safe opens. Other moves between the steps cost no points. These are proved:
- Her acts are drawn until the safe opens or there are 12.
- The audience sees nothing before the cue, and then each act once, as it comes to its height. As
  each act ends, she goes on to the next one or the show is over.
- The score is always that of the acts seen so far. It has a point for the bill's first step done
  whole, another for its second step after that, and another for a third step after that.
- An act is marked "counts" exactly when it raises the score. Any other whole trick is "done
  already" if that step has scored, "out of order" if a step before it has yet to, and "not on the
  bill" if the bill lacks it. Any try that falls short is "unfinished". A quirk is a "superstition"
  if its habit at her place is 15 or more, and otherwise "distracted".

It's only tested that the show includes every act that was drawn, and that the page prints the right
marks and review. Shows at home are free and pay nothing.

### The tour

Each town's bill replaces the home routine in the cards, the coach, the score, the marks and the
review. It's proved that the bill at home is turn, reach and tug, but the towns' are only tested.

| Town | Its bill |
|-|-|
| Skirting Green | reach, tug |
| Pantry Cross | turn, tug |
| Upper Attic | reach, turn, tug |
| Wainscot Royal | turn, reach, tug |

These are proved, for one tab between reloads:
- She can set out exactly when she's at home with every trick mastered and both links firm. She can
  travel on exactly when her town has had three shows.
- Arriving starts a new day with 12 treats, or 20 at home. Her training and the props stay as they
  were. No click, treat, change of props or wait changes the tour or refills a town's pocket.
- A show counts from its cue, exactly once. A cue is taken exactly when the show is waiting, is for
  this town's bill, and the town has had fewer than three. It adds the show's coins to the takings
  and changes no earlier ones. A cue that's refused changes nothing.
- A show pays 5 coins for the bill and nothing else, 3 if her other moves are all "distracted", 1 if
  she completes it with any other mark, and 0 if she doesn't complete it. That goes by the moves
  that the audience sees, and nothing after the cue changes it.
- The twelfth cue, and no other, offers the tour to the scrapbook, with the rat and each town's
  coins. It goes in once, after every tour that did as well, and only the best five are kept.
- The steps behind "Go home" and "New rat" run only after a yes.

These are only tested:
- A show's coins are saved at its cue, and no reload or other tab undoes them, within the limits
  under "Saving". Its own tab hides them until the show is over or has been left.
- A show on tour has no "Encore", so that a double click can't cue the next one.
- "Go home", "New rat" and loading a file each end a tour, record nothing and keep the scrapbook.
  After the twelfth cue, "Travel home" takes the place of "Go home", and doesn't ask.

### Saving

Her progress and the scrapbook are saved together in the browser. It's proved that putting them into
the save's form and back loses nothing. The rest is only tested:
- The page can read whatever it saves, and whatever its earlier versions saved. A save with no tour
  opens at home, and one with no scrapbook opens with an empty one.
- No save breaks the page. One is unreadable if it has a figure out of range, such as a day above
  1,000,000 or a fourth show in a town, has a part that the game never writes, or lacks one that the
  game has always written.
- The page never drops a saved rat without saying so. If the save is unreadable, or is erased while
  the page is open, it starts afresh with Fig and shows a notice. The scrapbook is lost too. At the
  next save, unreadable text is kept in the browser's storage as "grand-finale.unread".
- The notice is an alert for screen readers, and covers nothing, so training goes on. It stays until
  it's dismissed, a rat is loaded in that tab or the page is reloaded. A reload brings it back if
  the text is still unreadable. A first visit, a good save and "New rat" get none.
- A rat whom you've loaded or met is the saved rat, even over a damaged save, unless the browser
  refuses to save. Then the page says so and play goes on, on tour too. A reload goes back to the
  last save, and so undoes any show since.

Damage that leaves a possible save, such as one digit for another, can't be noticed. Nor can the
clean loss of the whole tour, the scrapbook or the count of unused treats, since early saves lack
those. A browser that's killed may lose its last minute of saves, and the page can't tell.

### Other tabs

These are all only tested:
- Tabs share the rat, her tour, the scrapbook and the setting of "Mute".
- A tab reads the save again before it writes. If it had missed another tab's save, it catches up,
  and that one press is dropped.
- Another tab's save withdraws any open question.
- A show that has been cued on tour plays on, with the rat and the review that it began with,
  whatever another tab does. Any other open show closes if another tab changes the tour, as by a cue
  or a journey. Otherwise it starts over, and waits for its cue, if her training has changed.

A browser has no lock on its storage, so of two saves within a few milliseconds, one may be lost.

### Her file

The rehearsal has **Save to a file** and **Load a rat**, below the clicker, and a show has neither.
A file is JSON, with a name such as `pearl-day-2.json`. These are proved:
- The text that's written for any rat reads back with the same name, skills, habits, click's value,
  day, pocket, props and count of treats. A click that's still owed its treat is written as unpaid.
- No file puts her on tour, so a rat who was saved there loads at home. Otherwise a file could undo
  a show, play one again or put a tour in the scrapbook twice.
- The step that loads a rat runs only after a yes, and only with a file that was accepted.

These are only tested:
- Saving downloads that text for the rat on stage, with no scrapbook. It asks nothing and changes
  nothing, so a click that's owed its treat can still be paid.
- Choosing a file changes nothing until you agree. The question names the rat who'll be replaced and
  the file's rat and day, and says if a tour will end. After a yes, the page carries on with all
  that it read, and saves her. A file can be loaded any number of times.
- Any other file gets the alert "That isn't a rat that I can load." and no question. So does one
  that's cut short, lacks a field or has a figure out of range. One of over 1 MB is refused unread,
  since a real one is under 400 bytes. The alert stays until a good file is chosen or a show is
  opened.

Cancelling the choice of a file says nothing. A file that's still being read when you open a show or
another question asks nothing.

### Time, sound and the screen

These are all only tested:
- A show plays at its own pace, whether or not the rehearsal is paused or slow. Time in a hidden tab
  doesn't count beyond a quarter of a second.
- Muting stops all sound at once, and unmuting brings back every later sound. A browser keeps a tab
  silent until something in it has been pressed.
- Opening a show, the cue and "Back to rehearsal" each scroll the whole stage into sight. If that
  moves another button under your finger, the second half of a double tap is dropped. After a
  journey or a load, the stage takes the focus.

If thumbs on "Click" and "Treat" overlap, neither press counts, though quick taps in turn all do.

## What isn't checked

The proofs cover site/src/rules, and which steps need a yes. The compiler also checks that the page
teaches her only by a click, and adds to the takings or the scrapbook only by a cue. It's only
tested that the page draws what the rules say, and hands them the right rat, the time and your
presses. A proof says nothing of a step that ends in an error, as it would if the game's clock
overflowed. The ranges of numbers are checked as the game runs.

No test kills a browser, saves in two tabs at the same instant, overlaps two thumbs, closes a real
file chooser or makes a file slow to read. Tests check which tones are played and when, but not how
they sound. The game has been tried only in Chromium, and never with a real screen reader.

## The code

The code is in site/src, and its tests are in the .tests files there.

| Where | What it has |
|-|-|
| rules/ | The rules and their claims, with no vars or views, and the formats of the save and her file |
| game.stet | The rat in training, and each press that changes her |
| saving.stet | Writing the save, following other tabs, and noticing a lost save |
| shows.stet, questions.stet, clock.stet | The open show, the open question, and the game's time |
| sound.stet, soundtrack.stet, speaker.stet | The tones, the moves that set them off, and what plays them |
| app.stet, rehearsal_room.stet, show_night.stet | The page, with its claims, and its two screens |
| panels/, stage/ | The controls, and the drawing of the theater |

Simulated trainers play whole games in rules/coach.tests and rules/drills.tests. In
rules/notebook.tests, an onlooker checks random rehearsals click by click. The onlooker and the spec
functions have their own copies of the rules, so keep them apart from the code that they check.

The page uses Stet's look, icons, dialog and shortcuts, and its data table for the takings and the
scrapbook, unsorted since their order is fixed. It uses the file button from uploads, but not the
queue or the drop zone, since one small file is chosen and nothing is sent. It leaves out toasts,
since feedback on each click belongs beside the clicker, and no notice may cover that or the stage.
It leaves out tabs, since leaving a show ends it. The credits and the show's moves are short lists
whose order is their meaning, so they aren't data tables.
