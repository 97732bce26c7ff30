# Reviews

## 2027-01-08, of 013b8f5

### Bug: a rat loaded over a damaged save isn't saved, and is lost again

**Input.** Keep the page open throughout.
1. Train Pearl with three clicks and treats (day 1, value 66, 17 treats). Press "Save to a file".
2. From outside the page, replace "grand-finale" in the browser's storage with `not json`. The page
   shows Fig and the notice of a lost save, as it should.
3. Choose that file with "Load a rat", and agree. The page shows Pearl, and the notice goes.
4. Reload.

**Right answer.** Pearl, 66 and 17, with no notice. README.md says of a loaded rat, "She's the saved
rat in every tab". The ticket's case 7 says "a reload has Pearl and no notice", and getting her back
after damage is what files are for.

**What it did.** The reload shows "Day 1 with Fig", 0 and 20, with the notice. After step 3 the
storage still holds `not json`, and nothing says that she wasn't saved. Loading twice doesn't help.

- **With a second tab open,** that tab stays on Fig after step 3. A treat there then replaces Pearl
  with Fig in the first tab too, with no question and no notice.
- **"New rat" does the same.** Meet Biscuit, damage the save, meet Biscuit again and reload: it's Fig.
- It didn't happen if a treat was given between any two of the steps, or after a reload between
  steps 2 and 3, or if the save was erased and not damaged. The file itself is unharmed.

It was seen in Chromium on the built page, and in the simulated browser.

### For the owner to decide

README.md names each of these gaps. All were tried, and each could cost a player something.

1. **A file drops the tour, and saving doesn't say so.** Pearl, saved with 55 coins and one show to
   go, loads at home in another browser. Only the words "at home" in the question hint at it.
2. **The scrapbook can't be backed up.** A damaged or erased save takes it for good, even from an
   open page, and the notice speaks only of the rat.
3. **A show on tour can be undone.** Killing the browser a second after the cue brought back "Show 1
   of 3", with no notice. So did a reload when storage was full, though there the page had warned.
4. **Two tabs can cue the same show.** Both play and only one is counted. That happened every time at
   up to 5 ms apart, sometimes at 10 and 20 ms, and never at 50. A hand could hardly do it.
5. **A file made just after a click has less than the page shows:** a value of 88 for 100, even if
   the treat then comes in time.

### Tried, with no bug found

All of this was in Chromium on the built page, but for the coach's simulated trainers.

- A whole game and seven tours, and 60 shows by rats with habits at 14, 15, 49 and 50. A separate
  model agreed with every mark, score and coin, and with the scrapbook's totals.
- 1,500 random presses, waits and reloads across three tabs, with 179 cues on tour. Each counted once.
- The coach's advice on tour with a click worth 0 to 100 on arrival, for 150 rats at each of eight
  values. Every bill became firm.
- 22 files, among them doubled, nested, reformatted, UTF-16 and nearly 1 MB. A cancelled chooser,
  and a slow read that ends after a show, a question or a journey.
- Storage that's full, blocked or cleared, and going back to a page that had missed a cue.
- Double clicks at six screen sizes, a held Enter, the keys after six of the controls, and a phone
  on its side.

Not tried: a screen reader, a real phone, the sound, or another browser.

### What's called proved

In a copy, these three slips were made together, and `stet prove` still passed. The program has none
of them, and README.md now calls those parts only tested.

- Every try in a show comes out at 1%, whatever her skill.
- A show is cut to its first act.
- Choosing a good file replaces and saves her name and training before the question is asked.
