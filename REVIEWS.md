# Reviews

All five bugs below have since been fixed. README.md says what holds today.

## 2027-01-08, second review, of 8efc195

This looked where the first review, below, didn't. The code hasn't changed since, so its bug stands.
Each of these four was seen in Chromium on the built page.

### Bug 1: on a phone, a show on tour can play with the stage off the screen

**Input.** On a touch screen of 390 by 844, go on tour. In Skirting Green, scroll until "Open the
show anyway" is in the middle of the screen, and tap it. Then tap "Give the cue".

**Right answer.** The stage is in sight. SPEC.md says "you give one cue and watch everything it
learned". A show on tour counts from its cue and has no encore, so it can't be watched again.

**What it did.** The cue's button was at the very top of the screen, with the whole stage above it.
The show played to its end and was counted, and the rat was never in sight. "Back to rehearsal" then
left the stage off the screen too. Scrolling up by hand brings it back.

- In Wainscot Royal, the stage was wholly hidden whenever the button was in the top 385 pixels, and
  partly hidden down to 585. At 390 by 664 it was wholly hidden with the button at 320 or 370.
- With the button in the middle, half or more of the stage was cut off on a tablet (768 by 954), on a
  phone on its side and in a window of 960 by 900.
- It didn't happen at home at 390 by 844, by the same steps or by "Raise the curtain".

### Bug 2: after "Go home", the coach can leave you waiting many minutes for one click

**Input.** Follow the coach from a new rat, and go on tour. Spend all 12 treats in each town as the
coach says ("spare treats will make her surer"). In Pantry Cross or Upper Attic, press "Go home".
Then follow the coach again, with the props that it asks for, and click whenever the clicker glows.

**Right answer.** Advice that gets her ready again in about a minute. Setting out only one link's two
props, as the coach does on tour, brought "Go on tour" back for the same 16 rats in 13 to 72 seconds,
on 2 or 4 treats. README.md gives "several minutes" for the whole game, and each of these rats had
learned everything from nothing in under 4.5.

**What it did.** "Link the whole routine" has every prop out, and says to click only a whole run: "It
takes a few." But she now goes from the turn to the tug, so a whole run hardly ever comes, and there's
nothing to click. These are minutes of play at the normal speed, for eight rats from each town:

| Home from | Until "Go on tour" is back | Longest wait with no glow |
|-|-|-|
| Pantry Cross | 1 to 10, with a median of 4 | 10 |
| Upper Attic | 3 to 33, with a median of 8 | 29 |

Sixty simulated trainers for each town had medians of 4 and 7.5 minutes to the end of the lessons. If
they stopped training as soon as each bill was firm, those were 1.3 and 2. Going home from the other
two towns took under a minute.

### Bug 3: a save with a damaged field name loses her training, with no notice

**Input.** Save a trained Pearl on day 5. From outside the page, change one letter of "grand-finale"
in the browser's storage, so that `progress` is `progresr`. The page may be open or closed.

**Right answer.** The notice of a lost save. README.md says "The page never drops a saved rat without
saying so", and the owner's ticket about lost saves had that as a rule that must hold.

**What it did.** It shows "Day 1 with Pearl", with every skill at 20, a click worth 0 and no notice.
One wrong letter in `training`, `tour` or `scrapbook` silently drops that part. Replacing the save
with `{}` silently gives Fig. After the next save, the misspelled text is in "grand-finale.replaced",
which README.md doesn't mention. No play led to such a save, so this should be rare.

### Bug 4, a small one: unmuting during a show can leave it silent

**Input.** Press "Mute" and reload. Open the show, give the cue, and press "Mute" again.

**Right answer.** The rest of the show has its sounds, since "Mute" is now off.

**What it did.** No tone was played, through three whole tricks and the fanfare. Unmuting just before
the cue gave all 20 tones.

### For the owner to decide

- **Two thumbs that overlap do nothing.** Touch "Treat" before lifting the thumb from "Click", and
  there's neither a click nor a treat. That's usual for buttons, but this game invites two thumbs.
  Quick taps in turn all count.

### Tried, with no bug found

- The tones that are started for a click, a treat, each trick, the cue and the fanfare, and a damaged
  setting for "Mute".
- A shortcut at each control on tour and under an open question, with Caps Lock, and held keys.
- Double taps on eight buttons, at every 30 pixels of scrolling, at three screen sizes. No second tap
  cued a show or changed the save.
- Going back to the page after another tab changed the props, with and without the browser's cache.
- A save from the build before the tour, and a tab of that build left open beside a new one. The old
  tab can't save over the tour, and says that it couldn't save.
- 25 more files and a save, with figures at the ends of 53 and 64 bits, 900,000 digits, or 400,000
  levels of nesting.
- Two hours of rehearsal on a fast clock, with no error, bad coordinate or growth in the page.
- The rehearsal's roles and names in the accessibility tree, and its layout at ten screen sizes.

Not tried: a screen reader, a real phone, listening to the sound, or another browser. The issue left
out the check of what README.md calls proved.

## 2027-01-08, of 013b8f5

### Bug: a rat loaded over a damaged save isn't saved, and is lost again

**Input.** Keep the page open throughout.
1. Train Pearl with three clicks and treats (day 1, value 66, 17 treats). Press "Save to a file".
2. From outside the page, replace "grand-finale" in the browser's storage with `not json`. The page
   shows Fig and the notice of a lost save, as it should.
3. Choose that file with "Load a rat", and agree. The page shows Pearl, and the notice goes.
4. Reload.

**Right answer.** Pearl, 66 and 17, with no notice. README.md says of a loaded rat, "She's the saved
rat in every tab". The ticket's case 7 says "a reload has Pearl and no notice", and getting her back
after damage is what files are for.

**What it did.** The reload shows "Day 1 with Fig", 0 and 20, with the notice. After step 3 the
storage still holds `not json`, and nothing says that she wasn't saved. Loading twice doesn't help.

- **With a second tab open,** that tab stays on Fig after step 3. A treat there then replaces Pearl
  with Fig in the first tab too, with no question and no notice.
- **"New rat" does the same.** Meet Biscuit, damage the save, meet Biscuit again and reload: it's Fig.
- It didn't happen if a treat was given between any two of the steps, or after a reload between
  steps 2 and 3, or if the save was erased and not damaged. The file itself is unharmed.

It was seen in Chromium on the built page, and in the simulated browser.

### For the owner to decide

README.md names each of these gaps. All were tried, and each could cost a player something.

1. **A file drops the tour, and saving doesn't say so.** Pearl, saved with 55 coins and one show to
   go, loads at home in another browser. Only the words "at home" in the question hint at it.
2. **The scrapbook can't be backed up.** A damaged or erased save takes it for good, even from an
   open page, and the notice speaks only of the rat.
3. **A show on tour can be undone.** Killing the browser a second after the cue brought back "Show 1
   of 3", with no notice. So did a reload when storage was full, though there the page had warned.
4. **Two tabs can cue the same show.** Both play and only one is counted. That happened every time at
   up to 5 ms apart, sometimes at 10 and 20 ms, and never at 50. A hand could hardly do it.
5. **A file made just after a click has less than the page shows:** a value of 88 for 100, even if
   the treat then comes in time.

### Tried, with no bug found

All of this was in Chromium on the built page, but for the coach's simulated trainers.

- A whole game and seven tours, and 60 shows by rats with habits at 14, 15, 49 and 50. A separate
  model agreed with every mark, score and coin, and with the scrapbook's totals.
- 1,500 random presses, waits and reloads across three tabs, with 179 cues on tour. Each counted once.
- The coach's advice on tour with a click worth 0 to 100 on arrival, for 150 rats at each of eight
  values. Every bill became firm.
- 22 files, among them doubled, nested, reformatted, UTF-16 and nearly 1 MB. A cancelled chooser,
  and a slow read that ends after a show, a question or a journey.
- Storage that's full, blocked or cleared, and going back to a page that had missed a cue.
- Double clicks at six screen sizes, a held Enter, the keys after six of the controls, and a phone
  on its side.

Not tried: a screen reader, a real phone, the sound, or another browser.

### What's called proved

In a copy, these three slips were made together, and `stet prove` still passed. The program has none
of them, and README.md now calls those parts only tested.

- Every try in a show comes out at 1%, whatever her skill.
- A show is cut to its first act.
- Choosing a good file replaces and saves her name and training before the question is asked.
