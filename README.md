# Hole position planner

Every morning a golf club cuts a fresh hole in each green, and this web page helps the greenkeeper to choose where. It finds fair places for the next seven days and for a tournament's rounds, rotates them so that worn turf can recover, and prints each day's sheet in paces. It has no server, and keeps the course in the browser.

## Plan your first green

Run `stet run --watch` in this folder, and open http://127.0.0.1:8080. The first visit shows a sample course.

1. **Start a course.** Press the folder button. Under "Start another", type `Dunes` for the name and `1` for the greens. Press "Start", and then "Replace". The Survey screen opens.
2. **Paste the green's figures.** Press "Type or paste figures". Each line is a point, in paces across and then paces on from [a fixed mark](#always-measure-from-the-same-mark), which here is the front left corner. Replace the outline with this:

   ```
   0, 0
   24, 0
   24, 30
   0, 30
   ```

   Paste these as the spot heights, where the third figure is the height in centimeters:

   ```
   2, 5, 0
   12, 5, 0
   22, 5, 0
   2, 15, 15
   12, 15, 15
   22, 15, 15
   2, 25, 30
   12, 25, 30
   22, 25, 30
   ```

   Untick "Curve the edge through the points", and press "Save". The page suggests a hole for each day. A real green needs readings all over it, about five paces apart.
3. **Place a flag.** Open Flags. Type `18` for On and `6` for Across, choose Left, and press "Move". The panel says "Placed by hand, and fair", with a slope of "1.7% at most". You can also drag a flag, or step it with the arrow keys.
4. **Read the sheet.** Open Sheet, and press "Print". Green 1 says "18 on", "6 L" and "30 deep". So start level with the front of the green and walk 18 paces on. The hole is 6 paces in from the outermost left edge there. The other screens write that as "18 · 6L".

Survey also sets where players walk off each green. Rules has the club's own figures, Areas saves a circle for a tournament or closes it for repair, and Week shows every hole at once. The folder button makes and restores backups.

A day's hole is one of five kinds, and once it has been cut, its *cup* rests for some days.

- A *suggestion* is one that the page put in a fair place.
- A *stopgap* is one that the page put in the least bad place, since none was fair.
- A *flag* is one that you placed by hand, or kept with "Keep it here".
- A *printed hole* is a suggestion or a stopgap whose sheet has been printed.
- A *pin* is the hole for a round of a *tournament*, whoever chose its place.

## What's proved, and what's only tested

It's proved that each green has exactly one hole a day, and that its paces lead to its spot. It's proved that a suggestion has the edge distance and gentle ground all around it, and keeps out of saved areas and recovering turf. It's also proved that a hole is marked exactly when it isn't fair, and that a change loses no area, resting cup, flag, pin or printed hole unless it's asked to.

The screens are only tested: that a button asks for the right change, that the result is saved, and what's read, drawn and printed. So are balance, rotation, finding today's date, and the formulas for curves, slopes and wear, which the tests compare with plain versions or known answers. No proof can know the real ground, so they all go by the survey that was entered, and take each planned hole to be the one that was cut.

## Always measure from the same mark

**Measure a green's new survey from the same fixed mark as its old one, and facing the same way.** The saved areas, the old cups, the flags and the pins keep their distances from that mark. From any other they end up on the wrong turf with no warning, and a hole can be suggested on ground that's closed.

## The rules and their limits

From here on, what's in bold is proved, and the rest is only tested. *Planning* follows every change, to fill in the missing holes and replace the unfair suggestions. The rules on what's kept don't cover replacing the whole course, as Undo, Redo, another tab's save, a backup and a new course do.

### Holes and paces

- **Each green has exactly one hole on each of the seven days, and on each round that's still to be played. It's a pin on a round's day, and on no other.**
- **A hole's paces lead to its spot,** to a hundredth of a pace. A pace is a yard. Where the edge turns sharply, a small slip in the paces on can end far from the hole, so check the sheet's drawing.
- Holes only go on *places,* which are whole paces from the edges, at least one on and one in from the nearer side. If the same paces from both sides end under half a pace apart, only the left one counts.
- **A green's outline, slopes and places always come from its current survey, and the outline's edges don't cross.** Telling whether two edges meet, and inside from outside, is only tested. A curve that would loop is refused, so space its points fairly evenly.

### Fair places

**A suggestion is always in a fair place, which is one that meets all of these:**

- **It's at least the edge distance from every part of the outline.**
- **No ground within the set radius is over the slope limit, or has an unknown slope.**
- **It's outside every saved area, and clear of every cup that's still resting.**
- **Its turf is under the wear limit.** Wear is an estimate from the weekday's usual rounds, heaviest at the hole and lighter along the path to the exit, and it fades evenly. **A cup has its day's full wear on the next morning, and a green has none once all its cups have rested.**
- **It isn't on turf that a pin holds,** which is all within the old-cup distance, for the days of rest before its round. **Nor does its wear bring a pin to the limit, counting the earlier holes and the other pins.**

A flag or a pin may be put anywhere on the green. **A hole is marked as not fair exactly when it breaks one of those rules, so a stopgap always is, and a suggestion never is.** There are two exceptions. A flag or a pin may be in a tournament's area on that area's own day, so each round needs its own area. And no turf is held against a pin, so if one crowds or wears out another, it's the later one that's marked. A mark is red on the screen, and says "Not fair" on the sheet.

A tournament's area is kept free of holes, but not fresh, since cups go right up to its rim. A new area starts in the middle of the green, or as near as doesn't move today's hole.

### Slope

Each square pace takes the steepest of three estimates.

- One is the slope of a smooth surface through the readings.
- **Ground among three neighboring readings never counts as gentler than the flat slope through them.** Three readings are *neighbors* if they aren't in a line, and no other is inside the circle through them. Ground on the line between two may go with either side, and the formulas for the circle and the flat slope are only tested. Three that are almost in a line turn a small error in height into a steep strip.
- If two readings up to 6 paces apart show a steeper slope than the surface has anywhere between them, all the ground from one to the other counts as that steep, so 3 cm between readings a pace apart is 3.3%.

A square's slope is unknown if its middle is more than 8 paces from every reading, or more than 2 outside a string pulled tight round them.

A bump or a step between readings can be missed, and so can a bank just outside them. A step of 10 cm over two paces is 5.5%, but passes as about 2% between readings 6 paces apart. No margin is kept, so take close readings round each tier and mound, or lower the limit.

### Suggestions

- **A new suggestion never spoils a flag, a printed hole or a pin in its days of rest, if another fair place would leave that fair with no other hole having to move or be marked.** That's proved for a green with no stopgap that week. Each goes where it spoils the fewest, but on a cramped green a hole can be spoiled that only moving several would have spared.
- After that, the page prefers to rotate each green's holes, and to balance each day. A day is balanced if front, middle and back are within two holes of each other, and so are left, center and right.
- **A suggestion that's still fair stays, unless its day becomes a round.** So it doesn't move for balance, or for a later flag. That flag is marked, and so is a pin that they wear out together. Suggest the days again to make room, or to even them out after surveying.
- A change can move even today's suggestion or stopgap until it's printed or kept, and its first spot then doesn't rest, though it may have been cut.

### Stopgaps

**A green only gets a stopgap when none of its places is fair, and it gets the least bad place that these steps leave.** A step is skipped if it would leave none.

1. Keep outside the saved areas and the held turf.
2. Keep within a pace of the most room from the edge that any place has. Room beyond the edge distance never counts.
3. Take gentle ground, or else ground within half a percentage point of the gentlest known slope.
4. Keep more than half a pace from every resting cup, or else take the one last used longest ago.
5. Keep the full edge distance.
6. Keep clear of resting cups by the club's rule.
7. Take the least worn, in whole percents of the limit, and then the one with the most room.

A stopgap moves when a change gives it a better place. It can spoil a later hole, even a pin that has just been proposed.

### Changes

- **Neither a change nor planning loses a saved area, a tournament, a flag, a pin or a printed hole, except those that it's asked to move, propose again, release or remove. Planning makes up no flags and no old cups.** That includes a new survey, and suggesting again.
- **No change loses a past cup. Planning keeps the last 28 days' cups, and each green's latest 56,** not counting up to 124 past pins. Days that were never planned, because the page wasn't opened for over a week, leave no wear apart from their pins.
- **However often the outline changes, a coming hole that's kept is on the place nearest to where it was put or last printed.**
- **Only the Rules screen changes the rules, and only the Survey screen changes a survey or an exit. Each changes just the rules or one green.**
- **When planning gives a hole other paces, its day is picked for a notice,** which counts the holes and says if today's sheet has changed. That includes opening an older save, but not the suggestions that you ask to have made again, or that pins replace.
- "Remove this green" doesn't ask first, and takes its survey, cups and pins. The later greens are renumbered, and one can only be added at the end.

### Printing

- Print and Ctrl+P fix the chosen day, even if the print dialog is then canceled. Printing from the browser's own menu fixes nothing.
- **Fixing a day fixes every one of its holes, in the same place and with the same mark,** and no other day's hole moves. **A printed hole keeps its spot and its paces for as long as the outline gives the green that place.**
- The day stays fixed while single holes are changed. One that's moved becomes a flag, and one that's given up becomes an ordinary suggestion.
- **When a change gives a printed hole other paces, or makes it unfair, its day is picked for a notice to print again.** So is a day that a new day's stopgap spoils. A hole that only a newer version of the page finds too steep is marked, but gets no notice.
- **A printed day remembers every green's paces until it's released or printed again. The greens that are picked for the Sheet to name are exactly those whose paces differ from the paper, or that aren't on it.** So it names none when a green is removed, and only the notice says to print again.
- **Releasing a day leaves its flags and pins as they are, and moves no hole by itself.** Its printed holes become suggestions, and planning replaces any that aren't fair.
- The sheet has room for two lines of a tournament's name. It can take two pages with more than 18 greens, or on Letter paper with a very long name for the course.

### Tournaments

- **A tournament is accepted exactly when it has a name, starts from tomorrow to 120 days ahead, and has 1 to 4 rounds, none on a day that's printed or has a round.** The rounds are on consecutive days, and each is printed and released like any other day. **Renaming changes only its name.**
- **A flag on a round's day becomes the pin,** and the page proposes the rest.
- **A proposed pin is in a fair place, or in the least bad one if there's none. That counts only the earlier holes that won't give way,** which are past ones, today's, flags, printed holes and pins. Its day's area is open to it, and the preferences below break a tie. The map judges a dragged pin in the same way, but once it's dropped, today's suggestion gives way too. It's only tested that a new tournament or a new green gets the pins that were proposed.
- Where it can, and in this order, a proposed pin leaves the holes that won't give way fair, lies in an area that's saved for its day, balances its round, and is in a different zone from the green's other rounds. A round is balanced whenever its greens' best places allow, with as few repeated zones as that leaves. Otherwise each green avoids its other zones first. Rounds are proposed in order, with no looking ahead.
- A new green gets pins for the rounds that are left. It has no heights yet, so they're marked. Have them proposed again after its survey.
- Proposing a round again replaces all its pins, even those that were moved by hand. **A printed round is never proposed again as a whole,** though one pin can be.
- **A tournament is only removed after a yes, and never while a round after today is printed. Only its pins for later days go with it,** and today's become flags.

### Putting a tournament off

- **It's accepted exactly when its first day isn't over and none of its rounds is printed, the new first day is later and at most 120 days ahead, and no new day is printed, has another tournament's round, or has a flag anywhere but on that round's pin.** So even today's printed round has to be released first. A refusal gives its reason, and saves nothing.
- **It's put off whole. It keeps its name and its number of rounds, each pin keeps its spot and paces in the same round, and none stays behind to rest as a cup.** The days that it leaves are planned as usual, even today. A notice gives the new first day, and one Undo takes it all back.
- **No saved area, printed hole or other tournament's pin moves, and no flag is lost,** though one on the pin's spot becomes the pin. Any of those holes may stop being fair, as may its own pins. They're marked, but there's only a notice for a printed day.
- Choose the round again before Ctrl+P. If the chosen day was a round beyond the week, the choice goes to the week's last day, and that would be printed and fixed.

### Saving, Undo and other tabs

- **A backup or a new course is only opened after a yes.** Older saves and backups open, but an older version of the page can't open newer ones, so reload any tab that was left open.
- Undo has no limit on its steps, and covers printing and releasing. It lasts until midnight, a reload or a change in another tab, and after that only a backup brings back a course or a green.
- A change is refused, with a notice, if another tab has changed that green, the rules or the tournaments since they were shown, or if the day of its flag or sheet has just ended. A dialog keeps what was typed, and saves it if it's asked again.
- A save that can't be read can be downloaded as it was stored, beside the warning or from the Course dialog.
- If the device's date goes back, the holes beyond the new week are kept until their days come round, but an old cup inside it can move. If it's wrongly ahead, put it right within three weeks, or flags, pins and cups can be lost. A day that was printed ahead can't be released, or take a round, until it's in the week.

### Forms, keys and touch

- The page asks before it discards what's typed in Rules, or in the dialog for the figures, an area or a tournament, and the browser asks before a reload. A number field drops a figure that it can't hold when the question opens. Cancel closes at once, and one-line forms never ask, so Ctrl+P drops a name that's being typed.
- If Undo or another tab changes the rules, their form starts over, with a notice if it had been changed.
- The keys for the next and previous day go on from the week to the rounds beyond it.
- A finger drags whatever it starts on, and anywhere else on a map it scrolls the page. A tap on bare turf brings the flag there.

### Sizes

A course has up to 36 greens, each within 60 paces of its fixed mark, with up to 100 outline points and 200 heights. A backup is refused if a green in it has over 500 holes, or two on one day, or if two rounds share a day or over 300 are still to come.

## The code

The page is written in Stet, whose pages are experimental, and it has only been tried in Chromium. `stet test` runs the tests, `stet prove` proves the claims, and `stet release` writes the site to site/dist.

A screen asks changes.stet for a change. A function in rules/ drafts the new course, `Plan.of` plans it, and planner.stet shows and saves the result.

| In site/src | What it has |
|-|-|
| rules/standards, rota_standards, promises | What "fair" and "least bad" mean, what planning promises, and most of the rules in bold |
| rules/survey, ground, outline, paces | A green's shape, and its places |
| rules/terrain, surface, facets | The slope |
| rules/fairness, wear, stopgap | Judging a place, and marking a hole |
| rules/plan, rota, old_cups, proposals | Planning a course, a green's week and a round's pins |
| rules/sparing, preference, second_look, balancing | Choosing among the fair places. Read sparing.stet first |
| rules/drafts, tournament_drafts | Each change to a course, with claims on what it leaves alone |
| rules/old_saves | Reading version 1 saves |
| planner, selection | The plan that's showing, and the chosen green and day |
| changes, undoing, catching_up | What replaces the plan: a change, Undo, another tab or midnight |
| saving, notices | The browser's storage, and when each notice about the holes appears |
| views/, drawing/ | The screens with their styles, and the SVG paths for a green |

Most tests are beside what they test. Their shared helpers are in rules/fixtures.tests, rules/steps.tests and practice.tests, and examples.tests follows the example above.

The proofs take it as given that `Point.distance_squared` is the square of a distance, and that a call returns and doesn't panic. The types' ranges, and that a flag's day is in the plan, are checked at run time. The claims on what a screen may change, and on asking first, rest on Stet's model of a page, which is experimental.

The page uses Stet's look, data_table, undo, uploads, icons, tabs, dialog, toasts, tooltips and shortcuts. It leaves out these parts:
- It has no zoomable, since a drag or an arrow key on the map has to move a flag and not pan, and a green always fits.
- It has no panes, since the map is square, and the window's height sets its size.
- It has no menus, since the course's commands need fields and a file button, which suit a dialog.
- The sheet isn't a data_table, since it's a list of drawings that has to fit one page.
