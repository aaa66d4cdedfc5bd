# Hole position planner

A web page that plans where to cut the hole on each green of a golf course for the next seven days, and for a tournament's rounds up to 120 days ahead. It finds fair places, rotates them so that worn turf can recover, balances them over the course, and prints the day's sheet in paces. It has no server, and keeps the course in the browser.

It's written in Stet, whose pages are experimental. It has only been tried in Chromium.

    stet run --watch    # serves it at http://127.0.0.1:8080
    stet test
    stet prove
    stet release        # writes the site to site/dist

## Using it

The first visit shows a sample course. The folder button starts your own, and makes or restores a backup.

- **Survey:** drag each green's outline into shape and add its spot heights, or paste the figures. Drag or type where players walk off.
- **Rules:** set the edge distance, the slope limit, the days of rest and the rounds that are played.
- **Areas:** save a circle for a tournament, or close one for repair, until a date.
- **Flags:** drag any day's flag, step it with the arrow keys or type its paces. The panel judges it as it moves, and the map can show the fair spots, the slope or the wear.
- **Tournaments:** plan, put off, rename or remove one, and see each round's balance and unfair pins. A round's buttons open it on Flags or on the Sheet.
- **Week** shows every hole at once, and **Sheet** prints a day, which fixes its holes until the day is released. "18 · 6L" means 18 paces on from level with the front of the green, and then 6 in from its outermost left edge at that depth.

On a touch screen, a finger drags whatever it starts on, and anywhere else on a map it scrolls the page. A tap on bare turf still brings the flag there.

## What could catch you out

**Measure a green's new survey from the same fixed mark as its old one, and facing the same way.** The saved areas, the old cups, the flags and the pins keep their distances from that mark. From any other they end up on the wrong turf with no warning, and a hole can be suggested on ground that's closed.

*Slope*
- **The ground between readings isn't known.** A step of 10 cm that's two paces long is 5.5%, but between readings 6 paces apart it passes as about 2%. No margin is kept under the limit, so take close readings round each tier and mound, or lower the limit.
- **Three neighboring readings that are almost in a line** turn a small error in height into a steep strip between them. That mostly happens along the outside of a survey.

*Holes*
- **Today's hole can move until it's printed or kept,** even if it has been cut, as when a later pin is put beside it. Its first spot then doesn't rest as a cup. Printing from the browser's own menu doesn't fix it.
- **A fair suggestion doesn't give way to a later flag,** though it hasn't been cut. The flag is marked, and so is a pin that they wear out together. Suggest the earlier days again to make room.
- **Stopgaps can wear out a pin,** even one that has just been proposed.
- **A tournament's area is kept free of holes, but not fresh.** Cups go right up to its rim, and rest and wear the turf inside. Only a pin holds its turf.
- **Pace carefully where the edge turns sharply.** A small slip in the paces on can lead to measuring from another edge, and ending far from the hole. The sheet's drawing shows where it should be.

*Tournaments and sheets*
- **Putting a tournament off can spoil another's pins.** They're marked, but there's only a notice if their round is printed. A printed round of its own has to be released first, even today's.
- **After putting off, choose the round again before Ctrl+P.** If the chosen day was a round beyond the week, the choice goes to the week's last day, and that's the one that would be printed and fixed.
- **The sheet can take two pages,** with more than 18 greens, or on Letter paper with a very long name for the course.

*The course*
- **"Remove this green" doesn't ask first.** Its survey, cups and pins go with it, and after a reload Undo can't bring them back. The later greens are renumbered, and one can only be added at the end. The Sheet names no green for that, so print again when the notice says to.
- **Put a wrong date right within three weeks,** or the flags and the old cups can be lost. A day that was printed under a date that's ahead can't be released until it's in the week, and until then no tournament can go on it.
- **A name that's being typed is dropped by Ctrl+P,** without asking.
- **A save or a backup from this version can't be opened by an older one,** so reload any tab that was left open.

## The rules, and what's proved

A day's hole is a *suggestion* if the page chose a fair place for it, and a *stopgap* if no place was fair. It's a *flag* if it was placed by hand, and a *pin* if it's for a tournament's round. Its *cup* then rests for some days. *Planning* fills in the missing holes and replaces the unfair suggestions, and it follows every change.

The rules in bold are proved, and the words after each say where its proof stops. In site/src/rules, standards.stet says what "fair" and "least bad" mean, and promises.stet states most of what follows. The rules share three gaps:
- *What the page knows.* They go by the survey that was entered, and take each planned hole to be the one that was cut.
- *The screens.* The proofs are about how a plan is made and changed. It's only tested that a button asks for the right change, for the right green and day, and that the result is saved. So are reading what's typed, and showing the paces, marks, reasons and notices.
- *Replacing the whole course.* Undo, redo, another tab's save, a backup and a new course can each take away or move anything. The rules on what is kept, 10 to 14, leave that step out.

1. **Each green has exactly one hole on each of the seven days, and on each round that's still to be played. It's a pin on a round's day, and on no other.**
2. **A hole's paces lead to its spot,** to a hundredth of a pace. Holes only go on *places*, which are a whole number of paces from the edges, so nothing is rounded for the sheet. Telling the inside of an outline from the outside is only tested.
3. **A suggestion is at least the required distance from every part of the outline.** Making a curved outline from the surveyed points is only tested.
4. **No ground within the set radius of a suggestion is over the slope limit, or has an unknown slope.** That goes by the slope that the page works out for each square pace.
   - **Ground that lies among three neighboring readings never counts as gentler than the flat slope through those three. So no suggestion has such ground within the radius, if that slope is over the limit.** Three readings are *neighbors* if they aren't in a line, and no other is inside the circle through them. On a grid, that's any three corners of a cell. Ground that's exactly on a line between two of them may go with either side.
   - Ground counts as steeper where a smooth surface through the readings is. That's only tested. So are the formulas for the circle and the flat slope, and telling which squares are too far from the readings to be known.
   - A bump, a hollow or a step between readings can still be missed, since a rise is taken to be spread over the whole gap. So can a bank just outside the outermost readings, where only the smooth surface counts.
5. **A suggestion is outside every saved area, clear of every cup that's still resting, and on turf that's under the wear limit.**
   - **It's never on turf that's held for a pin. Nor does its wear bring a pin to the limit, counting the earlier holes and the other pins.** A flag, a printed hole, a stopgap or another pin can still wear a pin out.
   - Wear is an estimate. **A cup has its day's full wear on the next morning, and a green has none once all its cups have rested.** The rest of the formula is only tested.
6. **A green only gets a stopgap when none of its places is fair.** A place is fair if it meets rules 3 to 5. **Every place is tried.**
7. **A stopgap is in the least bad place,** by the seven steps below.
   - **It's outside the saved areas and the held turf, if any place is.**
   - **It's at most a pace nearer the edge than any place outside them,** where room beyond the edge distance doesn't count.
   - **It's on gentle ground, if steps 1 and 2 leave any.**
8. **A hole is marked as not fair exactly when it breaks one of rules 3 to 5. So a stopgap always is, and a suggestion never is.** There are two exceptions. A flag or a pin may be in a tournament's area on that area's day. And if a pin crowds or wears out a later pin, it's the later one that's marked.
9. **A green's outline, slopes and places always come from its current survey, and the outline's edges don't cross.** Telling whether two edges meet is only tested.
10. **Planning keeps the saved areas, the tournaments, the pins, the flags and the printed holes.**
    - **It keeps each suggestion that's still fair, unless its day becomes a round.**
    - **It keeps the last 28 days' cups, and each green's latest 56,** not counting up to 124 past pins. **It makes up no old cups and no flags.**
    - **However often the outline changes, a coming hole that's kept is on the place nearest to where it was put or last printed.**
    - **When planning gives a hole other paces, its day is picked for a notice.** That leaves out the suggestions that you ask to have made again, and those that a tournament's pins replace.
11. **No change loses a saved area, a past cup, a flag, a pin or a printed hole,** except those that it's asked to move, propose again, release or remove. That includes a new survey, and suggesting again. **A backup or a new course is only opened after a yes.**
12. **Only the Rules screen changes the rules, and only the Survey screen changes a survey or an exit. Each changes just the rules or one green.** Planning may then move holes, as rule 10 allows.
13. **Fixing a day for its sheet fixes every one of its holes, in the same place and with the same mark.** Print and Ctrl+P fix the day before they print, and that's only tested, as is that no other day's hole then moves. Printing from the browser's own menu fixes nothing.
    - **A printed hole keeps its spot and its paces for as long as the outline gives the green that place,** and otherwise shifts as rule 10 says.
    - **When a change gives a printed hole other paces, or makes it unfair, its day is picked for a notice to print again.** So is a day whose hole is spoiled by a new day's stopgap. There's none for a hole that only a newer version of the page finds too steep, though it's marked.
    - **A printed day remembers every green's printed paces until it's released or printed again,** whatever becomes of its holes, and even if greens are removed. **The greens that are picked for the Sheet to name are exactly those whose paces differ from the paper,** or that aren't on it.
    - **Releasing a day leaves its flags and pins as they are, and moves no hole by itself.** Planning then replaces any other hole that isn't fair.
14. **Planning leaves a pin where it is, and a new outline only shifts it as rule 10 says.** With rule 11, that means it stays until it's moved or proposed again, or its tournament is removed.
15. **A proposed pin is in a fair place, or in the least bad one if there's none. That counts only the earlier holes that won't give way:** past ones, today's, flags, printed holes and pins.
    - So the stopgaps before it can still wear it out, and it can spoil a later flag, printed hole or pin. Rule 8 marks those.
    - That's proved of each proposal, and of the pins that are proposed again. It's only tested that a new tournament or a new green gets the pins that were proposed, and that they follow the four preferences below.
16. **A tournament is accepted exactly when it has a name, starts from tomorrow to 120 days ahead, and has 1 to 4 rounds, none on a day that's printed or has a round.**
    - **Renaming changes only its name.**
    - **It's only removed after a yes, and never while a round after today is printed. Only its pins for later days go with it.**
    - **A printed round is never proposed again as a whole.**
17. **After a tournament is put off, each of its pins has the same spot and paces in the same round.**
    - **It's put off whole. It keeps its name and its number of rounds, every green's pins move with it, and none stays behind to rest as a cup.** It's only tested that a refusal saves nothing, and that one Undo takes it back.
    - **No saved area, printed hole or other tournament's pin moves, and no flag is lost,** though a flag that's on the pin's spot becomes the pin. Any pin, flag or printed hole may stop being fair, and rule 8 then marks it.
    - **It's accepted exactly when all of these hold:** its first day isn't over, and none of its rounds is printed; the new first day is later, and at most 120 days ahead; and no new day is printed, has another tournament's round, or has a flag anywhere but on that round's pin.
18. **A new suggestion never spoils a flag, a printed hole or a pin in its days of rest, if another fair place would leave that fair with no other hole having to move or be marked.** That comes before balance and rotation.
    - It's proved for a green that has no stopgap that week, and only tested for one that has. A stopgap can itself spoil a later hole.
    - It's about moving one suggestion. Each is first put where it spoils the fewest later holes, and finding those is only tested. On a cramped green, a hole can be spoiled that only moving several would have spared.
    - A fair suggestion that's already there doesn't move for a later flag, as rule 10 says.

The proofs take these as given:
- `Point.distance_squared` is the square of the distance between two points. The other measures that the claims use, such as the distance to an edge and the steepest slope in a circle, have claims of their own.
- A call returns, and doesn't panic. The types' ranges, and that a flag's day is in the plan, are checked at run time.
- Rules 11 to 13, and the yes in rule 16, rest on Stet's model of a page, which is experimental.

The rest is only tested: balance and rotation, which are preferences among the fair places and not guarantees; finding today's date; and everything else that the page draws, saves and does. The tests compare the inside of an outline, the curves, the slopes and the wear with plain versions or known answers. They also check that the slope round a hole is never gentler than two readings there show, and compare the neighbors and their flat slopes with a plain version.

## Tournaments

- **A tournament** has a name, a first day from tomorrow to 120 days ahead, and 1 to 4 rounds on consecutive days. None of those days may have a round already, or be printed.
- **Each green has one pin for each round,** which is its hole for that day. A flag that was placed by hand for that day becomes the pin, and the page proposes the rest. A pin stays put and is marked as such a flag is, and afterwards its cup rests like any other.
- **A proposed pin** is fair, counting only the holes that won't give way: past ones, today's, hand-placed and printed ones, and other pins. Where it can, and in this order, it leaves those holes fair, lies in a tournament area that's saved for that day, balances its round, and is in a different zone from the green's other rounds. If no place is fair, it takes the least bad one.
- **A pin holds its turf** for the days of rest before its round. A hole on those days, other than a pin, isn't fair if it's within the old-cup distance of the pin. Nor is it if it adds wear to the pin, and with the earlier holes and the other pins that brings the pin to the wear limit. For a stopgap, the turf within that distance counts as a saved area.
- **Any round's sheet** can be printed and released like a day of the week. A released pin is still a pin.
- **Putting a tournament off** gives it a later first day, at most 120 days ahead, and can be done until the day of its first round is over. It keeps its name and its number of rounds. Each pin goes with its round to the same paces, is judged on its new day and holds its turf for it, and stays even if it's no longer fair. The days that it leaves are planned as usual, even today, and no cup rests for them. Saved areas keep their dates. It's put off whole, as one step for Undo, or else refused with a reason.
- **Removing a tournament** asks first, and is refused while a round after today is printed. Its past cups stay, today's pins become flags that were placed by hand, and its later days are planned as usual.

These were left open, and decided here:
- **A printed round stops a tournament from being put off,** even today's, since its sheet is fixed until it's released. Release the day first. Its new days can't be printed either, or have another tournament's round.
- **So does a flag that was placed by hand on one of its new days,** since a green has one hole a day, the pin can't move, and rule 11 loses no flag. The reason names the green and the day, so that the flag can be given up for a suggestion. A flag that's already on the pin's spot just becomes the pin.
- **Putting off has a notice of its own,** which gives the new first day, and says if today's sheet has changed. As when a tournament is planned, the suggestions that its pins replace aren't counted as having changed position.
- **A hole is judged with the holes before it,** so when two together wear a pin out, the later one is at fault. A fair suggestion therefore stays even if a later flag tips the pin over, and that flag is marked. A new suggestion leaves room for such a flag, as rule 18 says.
- **A new green's pins are proposed before it has any heights,** so they're marked. They stay put through its survey like any others, so have them proposed again afterwards. A green gets no pin for a round that's been played.
- **A round is balanced whenever its greens' best places allow it,** with as few repeated zones as that leaves. If it can't be, each green avoids its other rounds' zones, and then evens the round out as far as it can. Rounds are proposed in order, with no looking ahead.
- **A pin's least bad place** goes by the seven steps below, with its day's area open and no turf held against it. The four preferences break a tie.
- **Proposing a round again** replaces all its pins, even those that were moved by hand. One pin of a printed round can be moved or proposed again, and the round stays printed.
- **A pin's fair spots, and its verdict while it's dragged,** leave out the suggestions after today, since those give way. Once a pin is dropped, today's suggestion gives way too, unless it's been printed or kept.
- **The keys for the next and previous day** go on from the week to the rounds beyond it.
- **A name can be any length,** but the sheet only has room for two lines of it.

## Where the brief is silent

- **If no place is fair,** the green still needs a hole. It gets the least bad place as a *stopgap*, which is never called a suggestion, and is marked in red on the screen and as "Not fair" on the sheet. A flag that's placed by hand may go anywhere on the green, and is marked in the same way if it isn't fair.
- **The least bad place** is found in steps. Each narrows the places that are left, and is skipped if it would leave none.
  1. Outside the saved areas, and the turf that's held for a pin.
  2. Within a pace of the most room from the edge that any has. Room beyond the edge distance never counts.
  3. With gentle ground, or failing that within half a percentage point of the gentlest known slope.
  4. More than half a pace from every resting cup, or failing that the one last used longest ago.
  5. At the full edge distance.
  6. Clear of resting cups by the club's rule.
  7. The least worn, in whole percents of the limit, and then with the most room.
- **A printed hole** is no longer a suggestion or a stopgap. Like a flag that's placed by hand, it stays through any area, rule, survey or suggesting again, and is marked if it isn't fair. It can still be moved, or given up for a suggestion. Releasing its day makes it a suggestion again, and leaves the flags that were placed by hand alone. Undo covers printing and releasing.
- **Print and Ctrl+P fix the day even if the browser's print dialog is then canceled,** since the page can't tell. Printing from the browser's own menu fixes nothing.
- **A printed day stays fixed while single holes are changed.** A hole that's moved becomes a flag that was placed by hand. One that's given up becomes a suggestion, which can move like any other, even if it has the printed paces. The Sheet names the greens that aren't as printed. On release, a hole that's no longer fair moves as any suggestion would.
- **A whole-pace place** is at least one pace on, and at least one in from the nearer side. If the same paces from both sides end less than half a pace apart, only the one from the left counts.
- **A change can move suggestions,** even today's, if they're no longer fair, and a stopgap moves to a better place. A notice counts the holes whose position changed, and says if today's sheet did, as it does if opening an older save moves any. "Keep it here" or printing fixes either in place.
- **A new area** starts in the middle of the green, or as near to it as doesn't move today's hole.
- **A change is refused, with a notice,** if another tab has changed that green, the rules or the tournaments since they were shown, or if the day of its flag or sheet has just ended. A dialog keeps what was typed, and saves it if it's asked again.
- **The page asks before it discards changes,** when Rules is left before Apply, or the dialog for the figures, an area or a tournament is dismissed, and the browser asks before a reload. Cancel closes at once. If an undo or another tab changes the rules, their form starts over, with a notice if it had been changed. A number field drops a figure that it can't hold when the question opens. The one-line forms, such as a name or a flag's paces, don't ask.
- **Undo** has no limit on its steps. It lasts until midnight, a reload, or a change in another tab, and after that only a backup brings back a course or a green.
- **A save that can't be read** can be downloaded just as it was stored, beside the warning, and in the Course dialog for as long as it's kept. If there have been several, each is offered.
- **A tournament's area** is kept through the tournament's day. On that day it's open to a pin, or to a flag that's put there by hand. So it's closed to the earlier rounds, and each round needs an area of its own.
- **The planned hole is taken to be the one that was cut.** Days that were never planned, because the page wasn't opened for over a week, leave no wear, apart from their pins.
- **If the device's date goes back,** the holes beyond the new week are kept until their days come round. Those inside it are planned like any others, so an old cup there can move. **If it's wrongly far ahead,** the flags, the pins and the resting cups are safe for three weeks.
- **Wear** is the weekday's usual rounds, heaviest at the hole and lighter along the path to the exit. It fades evenly over the days of rest.
- **A square pace has an unknown slope,** and isn't taken to be flat, if its middle is more than 2 paces outside a string pulled tight round the spot heights, or more than 8 paces from every one of them.
- **A day is balanced** if front, middle and back are within two holes of each other, and so are left, center and right. A fair suggestion isn't moved for balance, so after heights have been added one by one, suggest the week again.
- **A curved outline** needs fairly evenly spaced points. One whose curve would loop is refused.
- A pace is a yard, and heights are in centimeters. A course has up to 36 greens, each within 60 paces of its survey's origin, with up to 100 outline points and 200 heights. A backup is refused if a green in it has over 500 holes, or two on one day, or if two rounds share a day or over 300 are still to come.

## The code

| In site/src | |
|-|-|
| rules/ | Geometry, slope, wear, fairness, planning and changes to a course, with no page in them |
| drawing/ | Turning a green into SVG paths |
| planner.stet | The current plan, with saving and undo |
| views/ | The screens, each with its styles and page tests |

The page uses Stet's look, data_table, undo, uploads, icons, tabs, dialog, toasts, tooltips and shortcuts. It leaves out these parts:
- **zoomable,** since a drag or an arrow key on the map has to move a flag and not pan, and a green always fits.
- **panes,** since the map is square, and the window's height sets its size.
- **menus,** since the course's commands need fields and a file button, which suit a dialog.
- **data_table for the sheet,** which is a list of drawings that has to fit one page.
