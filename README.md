# An Hourglass of Dice

Link trays that pass dice along by the faces they roll, and make a hundred unreliable parts ring a bell after about thirty shakes. The page is HTML and SVG, written in Stet. Stet's pages are experimental, and this one has only been tried in Chromium.

    stet run --watch    # serves the page, and prints its address
    stet test           # needs Node 22.15 or later, and Chromium
    stet prove
    stet release        # writes site/dist, to be served at the top of a site

## Using it

1. **Design.** Add up to eight trays. Drag one of a tray's six faces to another tray or to the pan, or pick its way in the grid. Set how many dice the pan must collect.
2. **Run.** One run rattles through, and 500 quick trials follow.
3. **See why.** The histogram sets your ringing times beside those of one tray retiring its sixes. The chart below it shows how the pan fills, and follows each edit.

There are six challenges, each with a hint. The logbook keeps your last 30 tests, to compare or restore, and the link button copies a design for a friend. Your work is saved in your browser.

## The rules

- There are always exactly one hundred dice, and they start in tray A.
- A shake rolls every die that's in a tray. None moves twice in a shake, and none leaves the pan.
- The bell rings on the first shake that leaves enough dice in the pan. A run that's silent after 60 shakes is given up, and counts as late.
- A design passes by the share of its 500 trials that ring inside the window, both ends included. Four challenges add a condition on the design. The exact odds are shown but decide nothing, so a borderline design can pass by luck.
- Any tray from which the bell can't be reached is flagged as soon as that's so. The design can still be run, since throwing dice away is a fair thing to try.
- Changing the design or the challenge abandons the test that's under way.

## What's proved

These hold for every design and every roll.

- **No chute leads nowhere,** after any edit. Sending one face somewhere changes no other face (design.stet).
- **A run always has a hundred dice,** each in one of its trays or in the pan (run.stet).
- **No die moves twice.** After a shake, each is where its face leads from the tray in which it began, and those in the pan are still there. The visible run and the trials use this same shake (run.stet).
- **A tray is listed as a dead end exactly when no sequence of rolls,** of any length, takes a die from it to the pan. Drawing the flags from that list is only tested (reach.stet).
- **A batch of ringing times is good enough exactly when** all 500 are in and the required share are inside the window. Each shake's count in the histogram is the number of those times that equal it. Collecting the times, checking a challenge's extra condition and drawing the bars are only tested (tally.stet).

## What's only tested

- That the bell rings on the right shake, and that the dice are fair.
- The exact odds, against the formula for one tray, and against trials of chains, loops and dead ends.
- That each challenge has a solution whose exact odds beat its mark by four points.
- That removing a tray keeps the other chutes, and that a design survives a link or a save.
- What the page shows and does. Page tests read back the dice, flags, bars, curves, scores and logbook, and interrupt drags, runs and trials.

No test listens to the sound.

## The code

It's all in site/src.

| | |
|-|-|
| Rules | design, run, reach, tally, challenge, odds, notation |
| Geometry and words | layout, chutes, scene, wording |
| State | workbench, experiment, progress |
| Views | app, brief, editor, board, cabinet, die, controls, results, histogram, filling, chart, guide |
| Features that have both | dragging, logbook, sharing, sound, keys |

The page uses Stet's look, icons, tabs, menus, tooltips, toasts, shortcuts, extra/undo and extra/data_table. It leaves out these:

- extra/sortable, because a drag here connects two things and reorders nothing.
- extra/zoomable and extra/panes, because the whole machine always fits, and panning would compete with dragging a face.
- widgets/dialog, because every edit can be undone, so nothing needs confirming.
- extra/data_table for the grid of faces, which is six groups of radio buttons and not a table of records.
