# Reviews

## 2027-01-08, of commit e261ee1

Two small bugs were found. Neither loses work or gives a wrong verdict.

### Bugs

1. **With a second tab open, the next visit forgets the challenge that was just edited.**
   - Input: in real Chromium, make Egg timer and then Slow (45 to 55, 70%), and open a second tab, which has Slow chosen too. In the first, rename it "Slower", and then change its window to 40 to 50. Close both tabs and open the page again, or just open a third.
   - Right: it opens on Slower, which is the last thing that anyone chose. README.md says that an edited challenge "stays chosen", and that a new tab opens on the latest that was saved. It does so if there's no second tab, or if that tab is on Clockwork.
   - Seen: it opens on About thirty. That was so in 11 of 11 tries, with and without the renaming. listing.tests expects Slower here, and passes in the simulated browser.
2. **A name with line breaks pushes the pan and the three buttons out of view.**
   - Input: at 1280 by 800, open `/?first=8&last=12&share=90&name=a%0A…%0Ab`, with `%0A` 22 times. It takes a link that was written by hand.
   - Right: README.md allows that name, and says that the whole machine and its buttons are in view at that size. Either they are, or the link is refused.
   - Seen: the challenge is listed and chosen, its name takes 23 lines, and the buttons end 1117 pixels down the page.

### For the owner to decide

- **Should a medal and a best follow an edit to new terms?** The ticket says that they do, and README.md has it as an open question. Pass Egg timer, and lower its share from 90% to 80%: both go, though the pass beats the new mark too. Thirty tests later, the page no longer shows the old terms anywhere, so the best design comes back only for someone who remembers them exactly.
- **Should an edit to another listed challenge's terms be refused?** This is README.md's other open question. The form closes on that other challenge, and what was typed is dropped.
- **Should "Remove this challenge" ask first, or be undoable?** It's just below "Edit this challenge", and takes one click. A challenge with no logbook row then has to be typed again from memory, and so do the terms that bring back its medal and best.
- **Is a medal by luck all right?** AAAAAB-BBBBBP-50 is on time for 9 to 11 in 91.1% of runs, and passed a mark of 92% in 4 of 10 tests.
- **Is a lost logbook row all right?** Two tabs that were made to finish together lost a row in 2 of 4 tries, without a word, as README.md allows. Every medal and best was kept.

### What was tried

All of it was on the served page in Chromium, with real tabs, except the edit to listed terms, which is from the project's own test.

- 36 drawn designs and terms, against separately written odds and reachability. The flags, long-run odds, counts and verdicts all agreed. Also a run shake by shake, removing a tray, Undo and Redo, "Near the bell", and dragging on the shrunken machine.
- Links with URL punctuation, markup, emoji, Hebrew and invisible names, each copied and opened in another browser profile. Also bad escapes, bad designs and one of 1,500 trays.
- Twelve of the widest names at 1280 by 800, with and without medals, and the form and the list on a phone.
- Double clicks on Edit, Save and Remove, and shortcut keys in the form and the menus.
- Two tabs adding and editing at the same instant, a frozen tab, coming Back to a cached page, and full storage, which the page reports.
- A tab still running the page from before own challenges. It did less harm than README.md warns of: it dropped nothing, and said that its own test couldn't be saved.
