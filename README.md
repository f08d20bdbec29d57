# An Hourglass of Dice

This is a puzzle for people who enjoy probability. You link trays that pass dice along by the faces they roll, so that a hundred unreliable parts ring a bell after about thirty shakes. The page is HTML and SVG, written in Stet. Stet's pages are experimental, and this one has only been tried in Chromium.

## An example

You need Stet, and Node 22.15 or later. Start the page from this folder, and open the address that it prints.

    stet run --watch

A first visit opens on the challenge "About thirty", which asks for the bell on shake 25 to 35 in at least 80% of trials. The machine has one tray, A, whose sixes go to the pan, and the bell waits for all 100 dice.

1. Press **Skip to trials**. After 500 quick trials, the verdict says "Not yet: it needs 80% on time."
2. Press **Add a tray**. Tray B is flagged, because its dice can't reach the bell yet.
3. In the grid of faces, press the six in the row **To the pan**. The flag goes.
4. Press the tab **A** above the grid, and then the six in the row **To tray B**.
5. Press the minus button beside the slider three times, so that the pan needs 97 dice.
6. Press **Run** to watch the dice go through once. The trials follow, and then a verdict like this one:

       91.0%  Passed.
       Median 29. The middle 90%: 25 to 35.
       In the long run, 89.2% are on time.

The score of 91.0% is the share of these 500 trials that rang on time. It varies from one test to the next, usually between 86% and 92%. The median, the middle 90%, the histogram's bars and the shake on which the visible run rang vary too. The long-run figure comes from the exact odds, so it's always 89.2% for this design, and 56.2% for the single tray.

The histogram shows why the chain is better, by setting its ringing times beside those of the single tray. The chart below it shows how the pan fills. From here you can try the other five challenges, each of which has a hint, or set one of your own.

## The rules

### The game

- There are always exactly one hundred dice, and they start in tray A.
- A *design* has one to eight trays, a way for each face of each tray, and the count of dice that the pan must collect. You set a face's way in the grid, or by dragging it to another tray or the pan.
- A shake rolls every die that's in a tray. None moves twice in a shake, and none leaves the pan.
- The bell rings on the first shake that leaves enough dice in the pan. A run that's silent after 60 shakes is given up, and counts as late.
- Any tray from which the bell can't be reached is flagged at once. The design can still be run, since throwing dice away is a fair thing to try.
- A challenge is its *terms*, whatever it's called. They are a window of shakes, a share of trials, and any conditions on the design. Each condition shows whether it's met.
- A *test* is one visible run and then 500 trials. It passes if the design meets every condition, and the required share rings inside the window, both ends included. The exact odds decide nothing, so a borderline design can pass by luck.
- Whatever changes the design or the chosen terms abandons the test and takes down its verdict. A new name, Compare and "Near the bell" don't.

### Reading the results

- The verdict names every unmet condition. It gives the median whenever at least half of the trials rang. If over 5% were silent, it says how many, in place of the middle 90%.
- "Trials by shake" lists the histogram's counts.
- The pan's chart follows each edit. The words under it say when the bell tends to ring, and what that flow leaves to luck. If the exact odds leave over 5% of runs silent, they give that share in place of the luck. A pan that usually isn't full gets advice instead.
- "Near the bell" has that chart show only ten dice on either side of the count, within 0 to 100, and cuts the curves at its edges. It's off whenever the page opens.

### Medals, bests and the logbook

- A pass earns a medal, which nothing on the page takes away. "Next challenge" and "You've rung all six bells!" count only the six, and only follow a pass of one of them.
- A challenge's *best* is the design and score of its pass with the most trials on time, and on a tie the earlier stays. It's shown by the goal, and outlasts any number of later tests.
- A medal and a best belong to the exact terms that they were earned under. They stay with those terms through a renaming, an edit or a removal, and show again whenever the terms are listed.
- The logbook keeps the last 30 tests as they were written. Each row has the name that its challenge had when the test finished, and an own challenge's terms too.
- Compare sets a test's odds on the histogram, and changes nothing else. Restore, and "Restore your best", bring back a test's design and its challenge.

### Undo

- Undo and Redo change only the design, and they do change it whenever they can be pressed.
- Edits to the pan's count are one step, until a verdict, a different edit, an example, a link or Restore comes between them. If they end where they began they're no step, and what could be redone still can.
- A design is set aside when a link, an example, Restore, another tab or a later visit saves over it. Once the page has been opened again, Undo goes back through the last 100 of those.

### Own challenges

- "New challenge" opens a form with the chosen terms and no name. A condition that's left blank isn't asked for. A bad field says what's wrong, and nothing is saved.
- Terms are whole numbers. The window is within shakes 1 to 60, and the share is from 1% to 100%. The conditions are any mix of at most so many trays (1 to 7), the pan at one count (1 to 100), and no face staying in its tray.
- A name has 1 to 24 Unicode code points once its outer spaces are dropped, and names may repeat. An own challenge has no hint.
- New terms from the form, a link or Restore are listed last, under the name that came with them, and chosen. At most twelve own challenges are listed, so whatever would add a thirteenth says so and changes nothing.
- No two listed challenges have the same terms, the six included. Terms that are already listed just choose that challenge under its present name. The page says so, except after Restore, or a design's link to one of the six under its usual name.
- "Edit this challenge" corrects an own challenge where it stands, even when twelve are listed, and it stays chosen. If it has a medal, the form warns that new terms won't have it. An edit to another listed challenge's terms only chooses that one, as above.
- An edit that's refused or canceled changes nothing, and saving an untouched form just closes it, whatever other tabs have done.
- Removing a challenge chooses About thirty. Making, editing or removing one never changes the design, the logbook or any other listed challenge.

### Links

The link button copies the design with its challenge. "Copy this challenge" dares a friend to pass it, without your answer.

    /?design=AAAAAB-BBBBBP-97&challenge=clockwork
    /?design=AAAAAB-BBBBBP-50&first=8&last=12&share=90&trays=2&name=Egg+timer
    /?first=3&last=3&share=100&trays=3&pan=100&staying=no&name=Three+sharp

| Part | Meaning |
|-|-|
| `design` | For each tray, it says where faces 1 to 6 go, with P for the pan, and it ends with the pan's count. A link without it leaves the design alone. |
| `challenge` | It's `about_thirty`, `three_trays`, `last_die`, `restless`, `clockwork` or `first_die`. It's ignored if the link has any of the parts below. |
| `first`, `last`, `share`, `name` | An own challenge needs all four. The name is encoded as in a web form. |
| `trays`, `pan`, `staying=no` | These are its conditions, if it has any. |

- A link gives back exactly its challenge's name and terms, and brings no medal or score.
- A link says so and changes nothing if its design can't be read, if the form would refuse its name or terms, or if it has only an unknown `challenge`. A whole design with an unknown `challenge` opens under the one that's chosen.

### Saving, and several tabs

- Your work is saved in your browser. Tabs share the list of challenges, the medals, the bests and the logbook.
- A tab in which you've changed something keeps the design and challenge that it's showing through a reload, after Back and Forward too. Any other tab opens on the latest that were saved.
- When a challenge is removed or given new terms, other tabs that had it chosen move to About thirty. A new name alone moves none.
- Being moved isn't a choice. A new tab opens on the challenge that was last chosen, or under which the design was last changed.
- If another tab removes a challenge or gives it new terms while you're editing it, saving a changed form says so and changes nothing. If that tab only renames it, the later save wins.

### The screen, touch and keys

- No face on a chute hides another. Each is on its own chute, inside the drawing and clear of the trays, and is the same size in every design.
- The chosen challenge's name is never off the side of the screen. On a phone it stays at the top, and opens the list of them all.
- In a window of 1280 by 800, the chosen name, the whole machine and its three buttons are in view, however many challenges are listed. The machine shrinks to make room, and a very wide name is cut short until it's chosen.
- A swipe that scrolls leaves the count, the test, the verdict and Undo alone, even if it begins on the slider. A finger sets the count by sliding sideways, or by a tap.
- Holding S hurries through a run. A held R, S or T never pauses a run or begins another.

### Rare cases and limits

- A name from a link may have line breaks, and each is shown as a space. Its links and saves keep them, and so does an edit that leaves the name as it looked.
- Saved medals and scores that can be read are believed. A saved test, medal, own challenge or set-aside design that can't be read is skipped, and dropped at the next save. The others are kept, and the next test is numbered after the newest of them.
- A medal that was saved without a best takes one from its passing rows in the logbook, and keeps it after they've gone. With no such row, it has no best until the next pass.
- If two tabs save within milliseconds of each other, one row may be lost from the logbook. Each tab puts back its medal, its best and its change to the list. If that would add a thirteenth, or its edit no longer fits the list, the tab says so and drops it.
- A tab that's still running the page from before own challenges can't read their rows, medals or bests, and drops them when it saves that list. Only a tab that's still open puts its medals and bests back.

## What is proved, and what is only tested

A proved rule holds for every design and every roll, while a tested one has only been tried on examples. The proofs don't show that a step finishes. For every rule below, these three jobs are **only tested**:

- The page draws the answer, and puts it into words.
- Each control uses the right rule, on the right design or challenge.
- Work is saved and shared between tabs, and a link comes through the clipboard and the address bar.

### The machine

**Proved**

- No chute leads nowhere. Sending one face somewhere, or adding a tray, changes no other face and not the count, and setting the count changes no face. When a tray is removed, the faces that led to it stay in their own trays, and the rest is as it was (design.stet).
- A run always has a hundred dice, each in one of its trays or in the pan, and they start in tray A. After a shake, each is where its face leads from the tray in which it began, and those in the pan are still there (run.stet).
- In the visible run, each die moves once, by the face that it then shows. A die in the pan keeps its face (scene.stet).
- A tray counts as a dead end exactly when no rolls, however many, can take a die from it to the pan (reach.stet).
- "Near the bell" covers just the counts within ten of the bell's, from 0 to 100 (extent.stet).

**Only tested**

- Undo and Redo stop where the rules say, and always change the design.
- Each shake is shown in its turn, each die has its place in its heap, and the curves are cut to fit.
- The rules for the screen, touch and keys hold. The narrowest screen tried is 320 pixels wide.

### Trials and verdicts

**Proved**

- A trial's time is the first shake that fills the pan, by that trial's own rolls. It's silent only if the pan still isn't full after shake 60 (run.stet).
- Each trial is one run of the design that's being tested, and none carries over to another design or challenge (batch.stet).
- Each shake's count in the histogram is the number of trials that rang on it, and the count of those on time is right (tally.stet).
- A design passes exactly when it meets every condition, all 500 trials are in, and the required share rang inside the window. The conditions that are found unmet are just those that it breaks (challenge.stet, terms.stet).
- A bell that never rang passes nothing, and none of the six is passed unless most trials rang on shakes 20 to 40 (challenge.stet).

**Only tested**

- The rolls are fair, and the 500 trials are separate.
- The early, late and silent counts, the median and the words under the chart are right.
- The exact odds agree with the formula for one tray, and with trials of chains, loops and dead ends.
- Each of the six has the right terms, and a solution whose exact odds beat its mark by four points. An own challenge may have no solution.
- A change of design or terms abandons the test, a new name doesn't, and the verdict is up just when all 500 trials are in.

### Medals, bests and the logbook

**Proved**

- Two challenges are the same exactly when their terms are, whatever they're called (challenge.stet).
- Whatever is pressed, a medal is only given for a test that passed those very terms. Giving one keeps the others and adds no more (app.stet, progress.stet).
- Only a test with all 500 trials is logged, and its row has its design, challenge, score and result (app.stet, entry.stet).
- Among the tests that are counted, a challenge's best is its pass with the most trials on time, and the earliest on a tie. There's one whenever any of them passed, and only a higher pass of those very terms replaces it. A saved score is taken on trust (best.stet).

**Only tested**

- Every pass gets its medal, nothing else changes the saved medals, and every test is counted toward the bests, in order.
- Each test is logged just once, under the right name, and its row then stays as written.
- A comparison ends when its row leaves the logbook.

### Own challenges, links and saves

**Proved**

- No two listed challenges have the same terms, and at most twelve are your own. New terms go last whenever there's room, and otherwise the list stays as it was. Removing one leaves the rest in their order (roster.stet).
- An edit goes through exactly when its challenge is still listed as your own and no other has the new terms. The challenge keeps its place, and no other's name, terms or place changes. A refused edit leaves the list as it was (roster.stet).
- Every allowed name and terms, written out as the form's fields, read back as themselves. What's typed is refused exactly when some field says what's wrong (draft.stet).
- A challenge's link reads back as exactly its name and terms, with a design or without one (link.stet).
- A design's text, such as AAAAAB-BBBBBP-97, reads back as that design (notation.stet).

**Only tested**

- The form refuses the right things, such as a name of 25 characters.
- A design's text comes back whole from a link, and a refused link changes nothing.
- An edit leaves the design alone, and a bad, canceled or empty one changes nothing.
- Line breaks in a name show as spaces, and outlast saves and edits.
- No design is lost to a link, an example, a reload or a second tab.
- The rules for several tabs hold, a change outlasts a save that crosses with it, and an unreadable entry costs no readable one.

### Checked as the page runs

- An edit has to name trays that exist and leave from one to eight, a finished run can't be shaken, and a full batch takes no more trials. A handler that tried would stop there, and its changes would be undone.
- A design from a link or a save is refused unless it's a whole machine.

### What the tests can't show

Touch is emulated, and no real phone has been tried. No test listens to the sound, or sees a color or an outline. In page tests, tabs read each other's saves at once and Back loads the page again, so crossing saves are staged by writing to storage. Only test/real_tabs.mjs uses real tabs, for Back and Forward, a swipe, and an edit and a removal with a second tab open.

## The code

    stet test              # runs the tests, which need Chromium
    stet test --scripts    # also drives the built site in real tabs
    stet prove             # proves the claims
    stet release           # writes site/dist, to be served at the top of a site

The code is all in site/src. It calls the pan's count the **quota**. It says "own" of a challenge that someone set, and "tab" of what belongs to one tab.

| Kind | Files |
|-|-|
| Rules of the game | design, run, reach, odds, tally, batch, best, undoing |
| Rules of challenges | terms, name, challenge, roster, draft |
| Links and saved forms | notation, link, entry, readable |
| Geometry and words | layout, chutes, scene, extent, wording |
| State | workbench (the design), choice (the chosen challenge), listing (the list), experiment (the test), progress (medals and bests), saving (what a visit opens on) |
| Views | app, brief, editor, board, cabinet, die, controls, results, histogram, filling, chart, guide |
| Features with both state and views | dragging, logbook, making, sharing, sound, keys |

A file's tests are beside it, and list_limits.tests and open_forms.tests cover subjects that span several files. Shared helpers are in steps.tests and samples.tests. Each `tested claim`, in experiment, workbench and logbook, is checked after every event of every page test. A spec function or a slow model may look like a copy of the code that it checks, and has to stay apart from it.

The page uses Stet's look, icons, tabs, menus, dialog, tooltips, toasts, shortcuts, extra/undo and extra/data_table. It leaves out these parts:

- It doesn't use extra/sortable, because a drag here connects two things and reorders nothing.
- It doesn't use extra/zoomable or extra/panes, because the whole machine always fits, and panning would compete with dragging a face.
- It doesn't use widgets/combobox for choosing a challenge on a phone, because eighteen need no search, and the keyboard would cover them.
- It doesn't use widgets/range_slider for a challenge's window, because terms are exact numbers, which are quicker to type.
- It doesn't use extra/data_table for the grid of faces, which is six groups of radio buttons, or for "Trials by shake", which is just a list of captions.
