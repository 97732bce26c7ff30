# The Rat's Grand Finale

A game about clicker training, in HTML and SVG. A rat potters about a toy theater, and you shape
her chance movements into an act: a **turn** on the drum, a **reach** for the bell, and a **tug**
that opens the safe. It's written in Stet, whose pages are experimental. It has been tried only in
Chromium.

    stet run --watch    # serves the page, and needs Node 22.15 or later
    stet test
    stet prove

## How to play

Press **C** to click, **T** to give a treat and **P** to pause, or use the buttons. **Slow** halves
the speed. A coach leads you through it in several minutes, and you're free to ignore the coach.

1. Click and then treat, until the click means food.
2. Set out one prop, and click each try that's closer than her usual one.
3. Start with the tug and work backward, linking each new trick to the ending that she knows.
4. Open the show, give one cue, and watch. Any twirls that your clicks happened to credit come too.

## The rules, and what's proved

**A click credits only actions that came before it, with the latest getting the most.**
Proved: credit goes only to recorded actions that began in the eight seconds before the click. The
latest of them comes first, and of two credited actions the later gets more. A click within 1.5
seconds gives its whole value. No habit grows and no skill changes for a move that she hasn't begun.
Only tested: that the record matches what she did on stage, and that each step back halves the credit.

**Clicks without treats gradually lose their value.**
Proved: a click with no treat within three seconds, or before the next click, lowers the value
unless it's 0, by at most an eighth, rounded up. A treat in time raises it unless it's 100, and any
other treat doesn't. A click worth 0 teaches nothing, and neither does a treat or the passing of time.

**The rat picks each step from her training.**
Each move holds tickets in a lottery. Proved: every move that's open to her holds some, a firm habit
holds over three times as many as an untaught move, a drawn ticket goes to its holder, and a
mastered trick never falls short. Only tested: that her picks then come as often as the odds that
the page shows, and that a show draws on the same training.

**The score counts only steps completed in order.**
Proved: a list of acts scores at least 1 exactly when it has a whole turn, at least 2 when a whole
reach follows that, and 3 when a whole tug follows that. A show stops when the safe opens, or after
12 moves. Only tested: that the acts that are scored are the ones that the house saw.

**Closer attempts shape a trick, and a chain grows from its end.**
Proved, of each single change to her training: a skill moves toward the rewarded try and never past
it, and a link to a trick can't grow until she has mastered it and knows the way from it to the
safe. Only tested: making those changes from a click's credits.

The coach, the drawing, saving and the controls are only tested. Simulated trainers play whole
games, which show that following the coach makes a star, and that careless or late clicks cost over
twice the treats. A test plays a show with the sound on, but nothing checks how it sounds.

## What was decided where the brief is silent

- "In order" is strict. A reach and a tug with no turn before them score 0, though the safe opens.
  Quirks, repeats and unfinished tries between the steps cost nothing.
- An action counts as before the click once it has begun. Walking to a prop isn't yet a try.
- She starts again from the cue after a meal, after opening the safe, on a new day, and when you
  change the props. A click can't credit anything from before her last meal, or from yesterday.
- Habits change only with clicks, so leaving her alone does no harm. She never does one quirk twice
  running, and the odds that the page shows are for when she hasn't just done one.
- A day lasts for 20 treats. There's no deadline, and you can open the show as often as you like.
- Her progress is saved in the browser and shared by its tabs. Reloading, or opening the show,
  counts a click that's still owed its treat as unpaid.

## The code

In site/src, rules/ has the rules, with no vars or views. game.stet has the state, stage/ draws the
theater, and panels/ has the controls. rehearsal.stet and show_night.stet are the two screens.

It uses Stet's look, icons, dialog and shortcuts. It leaves out toasts, since feedback on each click
belongs in one fixed place beside the clicker, and tabs, since leaving a show ends it. The credits
and the show's moves are short lists whose order is their meaning, so they aren't data tables.
