# An Hourglass of Dice

Link trays that pass dice along by the faces they roll, and make a hundred unreliable parts ring a bell after about thirty shakes. The page is HTML and SVG, written in Stet. Stet's pages are experimental, and this one has only been tried in Chromium.

    stet run --watch       # serves the page, and prints its address
    stet test              # needs Node 22.15 or later, and Chromium
    stet test --scripts    # also drives the built site in real tabs
    stet prove
    stet release           # writes site/dist, to be served at the top of a site

## Using it

1. **Design.** Add up to eight trays. Drag one of a tray's six faces to another tray or to the pan, or pick its way in the grid. Set how many dice the pan must collect.
2. **Run.** One run rattles through, and 500 quick trials follow.
3. **See why.** The histogram sets your ringing times beside those of one tray retiring its sixes, and "Trials by shake" lists their counts. The chart below it shows how the pan fills, and follows each edit.

There are six challenges, each with a hint, and each keeps your best pass. The logbook keeps your last 30 tests, to compare or restore, and the link button copies a design for a friend. Your work is saved in your browser.

"New challenge" sets one of your own, such as a ten-shake timer, and "Edit this challenge" corrects it. "Copy this challenge" gives a link that dares a friend to pass it, without your answer.

## The rules

- There are always exactly one hundred dice, and they start in tray A.
- A shake rolls every die that's in a tray. None moves twice in a shake, and none leaves the pan.
- The bell rings on the first shake that leaves enough dice in the pan. A run that's silent after 60 shakes is given up, and counts as late.
- A design passes by the share of its 500 trials that ring inside the window, both ends included. A challenge may add conditions on the design. Each shows whether it's met, and the verdict names every unmet one. The exact odds are shown but decide nothing, so a borderline design can pass by luck, and retrying may earn a medal.
- Any tray from which the bell can't be reached is flagged as soon as that's so. The design can still be run, since throwing dice away is a fair thing to try.
- No face on a chute hides another. Each is on its own chute, inside the drawing and clear of the trays, and is the same size in every design.
- Changing the design or the challenge abandons the test that's under way.
- Restore brings back a test's design and its challenge, so it abandons a test that's under way if it changes either. Undo and Redo change only the design, and Compare changes neither.
- Each challenge keeps its best pass: the design and score of the passing test with the most trials on time. Only a higher pass of that challenge replaces it, so on a tie the earlier stays, and a test that didn't pass never counts.
- The chosen challenge shows its best by its goal, with "Restore your best", which works as Restore does. A best outlasts reloads and any number of later tests, and tabs share it.
- Nothing done on the page takes away a medal. One that was saved without a best takes it from that challenge's passing rows in the logbook, and keeps it after they've gone. With no such row, it has no best until the next pass.
- If two tabs finish a test within milliseconds of each other, one row may be lost from the logbook. Each tab puts back its own medal and best.
- A tab that's still running the page from before own challenges can't read their rows, medals or bests, and drops them when it saves that list. Only a tab that's still open puts its own medals and bests back.
- Saved medals and scores that can be read are believed. A saved test, medal, own challenge or set-aside design that can't be read is skipped, and dropped at the next save. The others are shown and kept, and the next test is numbered after the newest of them.
- A tab in which you've changed something keeps the design and challenge that it's showing through a reload, after Back and Forward too. Any other opens on the latest that were saved.
- A design is set aside when a link, an example, Restore, another tab or a later visit saves over it. Once the page has been opened again, Undo goes back through the last 100 of those.
- A link whose design can't be read says so, and changes nothing. One whose design is whole but whose `challenge` is unknown opens under the challenge that's chosen.
- Changes to the pan's count, with no verdict or other edit between them, are one step to undo. If they end where they began they're no step, and what could be redone still can. Whenever Undo or Redo can be pressed, it changes the design.
- A swipe that scrolls leaves the count, the test, the verdict and Undo alone, even if it begins on the count's slider. A finger sets the count by sliding sideways, or by a tap.
- Holding S hurries through a run. A held R, S or T never pauses a run or begins another.
- The verdict gives the median whenever at least half of the trials rang. If over 5% were silent, it says how many, in place of the middle 90%.
- The words under the pan's chart say when it tends to ring, and what that flow leaves to luck. If the exact odds leave over 5% of runs silent, they give that share in place of the luck. A pan that usually isn't full gets advice instead.
- "Near the bell" has the pan's chart show only ten dice on either side of the count, within 0 to 100. The curves are cut where they leave the chart. It's off whenever the page opens, and using it abandons no test.
- The chosen challenge's name is never off the side of the screen. On a phone it stays at the top, and opens the list of them all.
- In a window of 1280 by 800, the chosen name, the whole machine and its three buttons are in view without scrolling, however many challenges are listed. The machine shrinks to make room for the list, and a very wide name is cut short there until it's chosen.

### Own challenges

- A challenge is its terms, and they never change: editing them puts another challenge in its place. They're whole numbers: a window within shakes 1 to 60, a share from 1% to 100%, and any mix of at most so many trays (1 to 7), the pan at one count (1 to 100), and no face staying in its tray.
- A name has 1 to 24 characters once outer spaces are dropped, counted as Unicode code points. Names may repeat.
- A name from a link may have line breaks. Wherever it's shown, each looks like a space. Its links and saves keep them, and so does an edit that leaves the name as it looked.
- "New challenge" opens the form with the chosen challenge's terms and no name. A condition that's left blank isn't asked for. A bad field says what's wrong, and nothing is saved. Saving lists the challenge last and chooses it, leaving the design alone.
- No two listed challenges have the same terms. Terms that are already listed, the six included, just choose that challenge under its present name, and the page says so.
- At most twelve own challenges are listed. A form, a link or a Restore that would add a thirteenth says so, and changes nothing.
- An own challenge has no hint. "Next challenge" and "You've rung all six bells!" count only the six, and only follow a pass of one of them.
- A logbook row gives an own challenge's terms, and the name that it had at the time.
- Removing a challenge moves every tab that had it chosen to About thirty, which abandons any test there. Its logbook rows stay.
- Being moved by another tab, after a removal or new terms, isn't a choice. A new tab or a later visit opens on the challenge that was last chosen, or under which the design was last changed.
- A medal or a best belongs only to the exact terms that it was earned under. It returns whenever they do, by the form, a link or Restore, and the challenge then takes the name that came with them.
- The list outlasts reloads, and tabs share it. If two tabs change it within milliseconds of each other, each puts back its own change. If that would add a thirteenth, its tab says so and drops it.

### Editing one

- "Edit this challenge" opens the form with an own challenge's name and terms. The six don't have it. Saving corrects it where it stands, even when twelve are listed, and it stays chosen.
- An edit never changes the design, or any other listed challenge's name, terms or place. Logbook rows stay as they were written.
- An edit that's refused or canceled changes nothing. Saving an untouched form just closes it, even if another tab has removed its challenge or changed its terms.
- A new name alone keeps the medal, the best, a test that's under way and a verdict. A test that finishes afterward has the new name. Other tabs that had the challenge chosen stay on it.
- New terms abandon the test, and move other tabs that had the challenge chosen to About thirty. The medal and best stay with the old terms, and the form says so beforehand. They return when those terms do, which an edit can bring about too. Restore on a row of the old terms lists them again, last.
- Terms that another listed challenge has just choose that one, as for a new challenge, and the page says so. The one that was being edited stays as it was.
- If another tab has meanwhile removed the challenge or given it new terms, saving a changed form says so and changes nothing. If it has only renamed it, the later save wins. A tab that has to put back its edit follows these same rules.

### Links

    /?design=AAAAAB-BBBBBP-97&challenge=clockwork
    /?design=AAAAAB-BBBBBP-50&first=8&last=12&share=90&trays=2&name=Egg+timer
    /?first=3&last=3&share=100&trays=3&pan=100&staying=no&name=Three+sharp

| | |
|-|-|
| `design` | For each tray, where its faces 1 to 6 go, with P for the pan, and then the pan's count. "Copy this challenge" leaves it out, and such a link leaves the design alone. |
| `challenge` | One of the six: `about_thirty`, `three_trays`, `last_die`, `restless`, `clockwork` or `first_die`. It's ignored if the link has any of the parts below. |
| `first`, `last`, `share`, `name` | An own challenge needs all four. The name is encoded as in a web form. |
| `trays`, `pan`, `staying=no` | Its conditions, if it has them. |

- A challenge's link gives back exactly its name and terms. It adds or chooses the challenge as the form would, and brings no medal or score. A design for one of the six opens without saying that it's already listed.
- A link with a name or terms that the form would refuse says so and changes nothing, even if its design is whole. So does one that has only an unknown `challenge`.

## What's proved

These hold for every design and every roll. The proofs are about the rules, and don't show that a step finishes. Three jobs around them are only tested, for every rule below:

- drawing the answer on the page, and putting it into words
- having each control use the right rule, on the right design or challenge
- saving, sharing between tabs, and carrying a link through the clipboard and the address bar

### The machine

- **No chute leads nowhere, and a change to the design does only what it's for.** Sending one face somewhere, or adding a tray, changes no other face and not the pan's count. Setting the count changes no face. When a tray is removed, the faces that led to it stay in their own trays, and the other faces and the count are as they were. Undo and Redo are only tested (design.stet).
- **A run always has a hundred dice,** each in one of its trays or in the pan. They start in tray A (run.stet).
- **No die moves twice.** After a shake, each is where its face leads from the tray in which it began, and those in the pan are still there (run.stet).
- **In the visible run, each die moves once, by the face that it then shows.** A die in the pan keeps its face. Where it sits in its heap, and showing each shake in its turn, are only tested (scene.stet).
- **A tray counts as a dead end exactly when no rolls,** however many, can take a die from it to the pan (reach.stet).
- **"Near the bell" covers just the counts within ten of the bell's,** from 0 to 100. Cutting the curves to fit is only tested (extent.stet).

### Trials and verdicts

- **A trial's time is the first shake that fills the pan,** by that trial's own rolls. It's silent only if the pan still isn't full after shake 60. That the rolls are fair is only tested (run.stet).
- **Trials stay with their design and challenge.** Each is one run of the design that's being tested, and none carries over to another design or challenge (batch.stet).
- **Each shake's count in the histogram** is the number of trials that rang on it. The count of those on time is proved too. The early, late and silent counts, the median and the exact odds are only tested (tally.stet).
- **A design passes exactly when** it meets every condition, all 500 trials are in, and the required share rang inside the window. The conditions that are found unmet are just those that it breaks (challenge.stet, terms.stet).
- **A bell that never rang passes nothing,** and none of the six is passed unless most trials rang on shakes 20 to 40. That each of the six has the right window, share and conditions is only tested (challenge.stet).

### Medals, bests and the logbook

- **Two challenges are the same exactly when their terms are,** whatever they're called. So "that very challenge" below means those exact terms (challenge.stet).
- **Whatever is pressed, a medal is only given for a test that passed that very challenge.** Giving one keeps the others and adds no more. That every pass gets its medal, and that nothing else changes the saved medals, are only tested (app.stet, progress.stet).
- **Only a test with all 500 trials is logged,** and its row has its design, challenge, score and result. That each test is logged just once, under the right name, and that its row then stays as written, are only tested (app.stet, entry.stet, logbook.stet).
- **A challenge's best is its pass with the most trials on time,** and the earliest on a tie, among the tests that are counted. There's one whenever any of them passed, and only a higher pass of that very challenge replaces it. A saved score is taken on trust. That every test is counted, in order, is only tested (best.stet).

### Own challenges and links

- **No two listed challenges have the same terms, and at most twelve are your own.** New terms go last whenever there's room. Otherwise the list stays as it was, names and all. Removing one leaves the rest in their order (roster.stet).
- **An edited challenge keeps its place in the list, and no other's name, terms or place changes.** The edit goes through exactly when that challenge is still listed as your own and no other has the new terms, even with twelve listed. Otherwise the list stays as it was. That it leaves the design alone is only tested (roster.stet).
- **Every allowed challenge, written out for the form, reads back as itself.** What's typed is refused exactly when some field says what's wrong. That the right things are refused, such as a name of 25 characters, is only tested (draft.stet).
- **A challenge's link reads back as exactly its name and terms,** with a design or without one (link.stet).
- **A design's text, such as AAAAAB-BBBBBP-97, reads back as that design.** That the text comes back whole from a link is only tested (notation.stet).

## What's only tested

Besides what's named above:

- The exact odds, against the formula for one tray, and against trials of chains, loops and dead ends.
- That each of the six has a solution whose exact odds beat its mark by four points. An own challenge may have none.
- That changing the design or the challenge abandons the test, and that the verdict is up just when all 500 trials are in. The `tested claim`s in experiment.stet check these after every event of every page test.
- That no design is lost to a link, an example, a reload or a second tab, in drawn orders of those steps.
- That unreadable entries cost no readable one, in each saved list, and that a refused link changes nothing.
- That a change to the list outlasts a save that crosses with it, which the tests stage by writing to storage, and that a removal moves every tab off that challenge.
- That editing a challenge leaves the design alone, that a bad, canceled or empty edit changes nothing, and what a new name or new terms do to a test, a medal, a best, the logbook and other tabs.
- That the chosen challenge's name is in view, with eighteen listed, on screens from 320 pixels wide. At 1280 by 800 the machine and its buttons are too, with none, one and twelve own challenges, wide names and every medal.
- The median, and when it's given.
- Which events end a step of Undo, and where Undo and Redo stop, in drawn orders. That each changes the design whenever it can be pressed is a `tested claim` in workbench.stet.
- That a reload keeps what a tab shows, after each kind of change, and after Back and Forward.
- That a tab which only hears of a change to the list saves nothing for other tabs.
- That a swipe which scrolls changes neither the design nor the verdict, from the slider and each other kind of control. The touch is emulated, and no real phone has been tried.
- That the chart's lesson gives the silent share just when it's over 5%, and only otherwise speaks of luck, for drawn machines with every count.
- That each kind of line break looks like a space wherever a name is shown, and stays in its links and saves.
- That each face is on its chute, inside the drawing and clear of the trays and other faces, in drawn machines of every size. Two crowded ones are also measured on the page.
- That the page's 500 trials are separate, by how far its bars stray from the exact odds.
- That a comparison ends when its row leaves the logbook, which is a `tested claim` in logbook.stet.
- What the page shows and does. Page tests read back the dice, flags, marks on the trays' tabs, bars, curves, scores and logbook. They interrupt drags and runs, and interrupt trials by an edit, another challenge, Undo, Redo, Restore and a second tab.

In page tests, tabs read each other's saves at once and Back loads the page again, which isn't so of real tabs. So test/real_tabs.mjs drives the built site in Chromium, through Back and Forward, and an edit and a removal with a second tab open. No test listens to the sound, or sees a color or an outline: a tab's mark is read by its class and its spoken name.

## What's checked as the page runs

- An edit has to name trays that exist and leave from one to eight, a finished run can't be shaken, and a full batch takes no more trials. A handler that tried would stop there, and its changes would be undone.
- A design from a link or a save is refused unless it's a whole machine.

## The code

It's all in site/src.

| | |
|-|-|
| Rules | design, run, reach, tally, terms, challenge, roster, draft, batch, entry, best, odds, notation, link, readable |
| Geometry and words | layout, chutes, scene, extent, wording |
| State | workbench, saving, listing, experiment, progress |
| Views | app, brief, editor, board, cabinet, die, controls, results, histogram, filling, chart, guide |
| Features that have both | dragging, logbook, making, sharing, sound, keys |

The page uses Stet's look, icons, tabs, menus, dialog, tooltips, toasts, shortcuts, extra/undo and extra/data_table. It leaves out these:

- extra/sortable, because a drag here connects two things and reorders nothing.
- extra/zoomable and extra/panes, because the whole machine always fits, and panning would compete with dragging a face.
- widgets/combobox for choosing a challenge on a phone, because eighteen need no search, and the keyboard would cover them.
- widgets/range_slider for a challenge's window, because terms are exact numbers, which are quicker to type.
- extra/data_table for the grid of faces, which is six groups of radio buttons and not a table of records, and for "Trials by shake", which is just a list of the bars' captions.
