# Reviews

## 2027-01-08, of commit e261ee1

Two small bugs were found. Neither loses work or gives a wrong verdict.

### Bugs

1. **With a second tab open, the next visit forgets the challenge that was just edited.**
   - Input: in real Chromium, make Egg timer and then Slow (45 to 55, 70%), and open a second tab, which has Slow chosen too. In the first, rename it "Slower", and then change its window to 40 to 50. Close both tabs and open the page again, or just open a third.
   - Right: it opens on Slower, which is the last thing that anyone chose. README.md says that an edited challenge "stays chosen", and that a new tab opens on the latest that was saved. It does so if there's no second tab, or if that tab is on Clockwork.
   - Seen: it opens on About thirty. That was so in 11 of 11 tries, with and without the renaming. listing.tests expects Slower here, and passes in the simulated browser.
2. **A name with line breaks pushes the pan and the three buttons out of view.**
   - Input: at 1280 by 800, open `/?first=8&last=12&share=90&name=a%0A…%0Ab`, with `%0A` 22 times. It takes a link that was written by hand.
   - Right: README.md allows that name, and says that the whole machine and its buttons are in view at that size. Either they are, or the link is refused.
   - Seen: the challenge is listed and chosen, its name takes 23 lines, and the buttons end 1117 pixels down the page.

### For the owner to decide

- **Should a medal and a best follow an edit to new terms?** The ticket says that they do, and README.md has it as an open question. Pass Egg timer, and lower its share from 90% to 80%: both go, though the pass beats the new mark too. Thirty tests later, the page no longer shows the old terms anywhere, so the best design comes back only for someone who remembers them exactly.
- **Should an edit to another listed challenge's terms be refused?** This is README.md's other open question. The form closes on that other challenge, and what was typed is dropped.
- **Should "Remove this challenge" ask first, or be undoable?** It's just below "Edit this challenge", and takes one click. A challenge with no logbook row then has to be typed again from memory, and so do the terms that bring back its medal and best.
- **Is a medal by luck all right?** AAAAAB-BBBBBP-50 is on time for 9 to 11 in 91.1% of runs, and passed a mark of 92% in 4 of 10 tests.
- **Is a lost logbook row all right?** Two tabs that were made to finish together lost a row in 2 of 4 tries, without a word, as README.md allows. Every medal and best was kept.

### What was tried

All of it was on the served page in Chromium, with real tabs, except the edit to listed terms, which is from the project's own test.

- 36 drawn designs and terms, against separately written odds and reachability. The flags, long-run odds, counts and verdicts all agreed. Also a run shake by shake, removing a tray, Undo and Redo, "Near the bell", and dragging on the shrunken machine.
- Links with URL punctuation, markup, emoji, Hebrew and invisible names, each copied and opened in another browser profile. Also bad escapes, bad designs and one of 1,500 trays.
- Twelve of the widest names at 1280 by 800, with and without medals, and the form and the list on a phone.
- Double clicks on Edit, Save and Remove, and shortcut keys in the form and the menus.
- Two tabs adding and editing at the same instant, a frozen tab, coming Back to a cached page, and full storage, which the page reports.
- A tab still running the page from before own challenges. It did less harm than README.md warns of: it dropped nothing, and said that its own test couldn't be saved.

## 2027-01-08, a second review, of commit 17abde8

This one looked where the first didn't. Three small bugs were found, and none loses work for good or gives a wrong verdict. The code hasn't changed since the first review, so its two bugs and five questions are still open.

### Bugs

1. **After a link and Back, a reload swaps the tab's design and challenge for the link's.**
   - Input: in real Chromium, with nothing saved, press "Add a tray" and choose Restless. In the same tab, go to `/?design=AAAAAB-BBBBBP-97&challenge=clockwork`. Press Back, which shows your own design under Restless, and then reload.
   - Right: it's still your design, under Restless. README.md says that a tab in which you've changed something keeps its own design and challenge through a reload.
   - Seen: the link's design, under Clockwork, without a word. That was so in 4 of 4 tries, with two links. Undo brings back the design, but not the challenge. It takes a Back that uses the browser's cached page, as Chromium's does by default.
2. **Undo can leave the design as it is, and still abandon the test.**
   - Input: open `/?design=AAAAAB-BBBBBP-97`, and press "One die more" and then "One die fewer". Press Run, and three shakes later press Undo.
   - Right: either Undo takes back a real change, or the run goes on. README.md has a test abandoned by a change of design or challenge, and experiment.tests says that Undo leaves the trials alone if it has nothing to change.
   - Seen: the design is still AAAAAB-BBBBBP-97, and the run is back at shake 0. After a finished test, it takes down the verdict instead. Only a second Undo changes the design.
3. **Saving an untouched form doesn't say that its challenge has gone.**
   - Input: make Slow (45 to 55, 70%), and press "Edit this challenge". In a second tab, remove Slow, or change its window to 40 to 50. In the first, whose form still shows Slow at 45 to 55, press Save.
   - Right: README.md says that if another tab has removed the challenge or given it new terms, "saving says so and changes nothing". It does so if a field was changed.
   - Seen: the form closes with no message, as if it had saved. About thirty is chosen, and the terms that the form showed aren't listed.

### For the owner to decide

- **Should a design that Undo leaves be set aside too?** Build AAAAAB-BBBBBP-100 by hand, undo back to the start, and reload. Redo is off, and the design is saved nowhere, unless it had been tested. README.md allows that, though an example or a link would have kept it.
- **Should a design's link say when its challenge is unknown?** `/?design=AAAAAB-BBBBBP-97&challenge=clockwork.`, with a sentence's period, opens under About thirty without a word. README.md allows that, but the friend then tests it against the wrong goal.
- **Should scrolling a phone be able to change the pan's count?** The slider lies across the way down to the machine. At 390 by 800, an upward swipe that began on it scrolled the page, changed the count from 97 to 51, and took down the verdict. That's how Chromium's slider takes an emulated touch. No real phone was tried.
- **Should the notice "Your changes couldn't be saved on this device" move?** With storage blocked, at 1280 by 800 with one own challenge, it covers "One shake" and "Skip to trials", and was still there after 30 seconds. It has a Dismiss button, and the keys still work.

### What was tried

All of it was in Chromium, with real tabs. The first review used the served page, so this one also used the built site from `stet release`, which passed. All three bugs were seen there.

- About 900 drawn steps in two tabs, checked after each against a separately written model of the design, Undo and Redo, the list, medals, bests and the logbook's names. They all agreed.
- Four challenge links opened at once, eight times over. Also 103 design links in a row, after which Undo went back through just the last 100.
- Back with the browser's cache and without it, quitting the browser and restoring its session, blocked storage, and making and copying a challenge over plain HTTP.
- A logbook of 30 rows, sorted by each column, with every row then restored. Screens from 320 to 1280 pixels wide, a phone on its side, dark colors, and a processor slowed six times.
- Dragging by touch among eight trays, held keys, keys on the grid and the slider, and keys after the form's fields had lost the focus.
- Huge, signed and non-ASCII numbers in the form, names that repeat, and choosing each of twelve wide names in turn at 1280 by 800, with a scrollbar. The buttons stayed in view, by 3 pixels at worst.
