# Hole position planner

A web page that plans where to cut the hole on each green of a golf course for the next seven days. It finds fair places, rotates them so that worn turf can recover, balances them over the course, and prints the day's sheet in paces. It has no server, and keeps the course in the browser.

It's written in Stet, whose pages are experimental. It has only been tried in Chromium.

    stet run --watch    # serves it at http://127.0.0.1:8080
    stet test
    stet prove
    stet release        # writes the site to site/dist

## Open questions for the owner

The brief doesn't settle these, and the proofs allow each of the harms below.

1. **Should today's holes be fixed once they're cut?** The page can't tell when that is. An area, a rule or a survey that makes today's suggestion unfair moves it, with a notice, even if the area only passes over it on the arrow keys. The cup that was really cut is then forgotten, and isn't rested. Undo puts it back, and "Keep it here" prevents it. Printing the sheet could do that for every green.
2. **Is "least bad" in the right order?** A stopgap takes an 8.8% slope at the full edge distance before level ground that's a pace short of it. And on a green that's too narrow or too steep all over, it can be in the same cup all week. Slope could come before the edge, and a fresh cup before both.
3. **How far past the last reading can the slope be trusted?** It's carried on for about 8 paces, so a hole can be suggested 5 paces beyond the readings, where nobody looked for a bank. Asking for readings all round a hole would be safer, and would leave fewer places.

## Using it

The first visit shows a sample course. The folder button starts your own, and makes or restores a backup.

- **Survey:** drag each green's outline into shape and add its spot heights, or paste the figures. Drag or type where players walk off.
- **Rules:** set the edge distance, the slope limit, the days of rest and the rounds that are played.
- **Areas:** save a circle for a tournament, or close one for repair, until a date.
- **Flags:** drag any day's flag, step it with the arrow keys or type its paces. The panel judges it as it moves, and the map can show the fair spots, the slope or the wear.
- **Week** shows every hole at once, and **Sheet** prints a day. "18 · 6L" means 18 paces on from level with the front of the green, and then 6 in from its outermost left edge at that depth.

## The rules, and what's proved

The week's holes, on the screen and on the sheet, always come from a `Plan`. The rules in bold are proved, and the words after each say where its proof stops. In site/src/rules, standards.stet says what "fair" and "least bad" mean, and promises.stet states most of what follows.

1. **Each green has exactly one hole on each of the seven days.**
2. **A hole's paces lead to its spot,** to a hundredth of a pace. Holes only go a whole number of paces from the edges, so nothing is rounded for the sheet. Writing those numbers on the sheet is only tested, and so is telling the inside of an outline from the outside.
3. **A suggested hole is at least the required distance from every part of the outline.** Making a curved outline from the surveyed points is only tested.
4. **No ground within the set radius of a suggested hole is over the slope limit, or has an unknown slope.** That's by the slope that the page works out for each square pace. Working it out from the spot heights is only tested, including that it's never gentler than two readings round the hole show. A bump between two readings can't be seen.
5. **A suggested hole is outside every saved area, clear of every cup that's still resting, and on turf that's under the wear limit.** The amount of wear is an estimate. **A cup has its day's full wear on the next morning, and a green has none once all its cups have rested.** The rest of the formula is only tested.
6. **A green only goes without a suggestion when a flag was placed by hand, or none of its whole-pace places is fair.** A place is fair if it meets rules 3 to 5, and nothing more is asked of it. **No whole-pace place is left out,** though which are inside the outline is only tested.
7. **A stopgap is in the least bad place,** as that's defined below. So it's never in a saved area if there's a place outside them all. If such a place also has the edge distance and gentle ground, then so does the stopgap.
8. **A hole is marked as not fair exactly when it breaks one of rules 3 to 5,** apart from a flag in a tournament's area on its day. So a stopgap always is, and a suggestion never is. That's proved of the answers that the screens and the sheet ask for, and drawing the mark is only tested.
9. **A green's outline, slopes and places always come from its current survey,** and the outline's edges don't cross. Telling whether two edges meet is only tested, and so is reading the figures that are typed.
10. **Planning keeps the last 28 days' holes, each green's latest 56 cups, the saved areas, the flags that were placed by hand, and each suggestion that's still fair.** It makes up no old cups and no flags. **However often the outline changes, a flag or a suggestion that's kept is on the whole-pace place that's nearest to where it was first put.** **When planning gives a hole other paces, its day is reported.** Showing that as a notice is only tested.
11. **No change on any screen loses a saved area, a past day's cup or a flag,** except the area, flag or green that it's asked to move or remove. That covers a new survey, suggesting again and any screen that's added later, since planner.stet sends each change through drafts.stet. It leaves out what replaces the whole course: undo, redo and another tab's save, which are only tested, and a backup or a new course, which **is only opened after a yes.** It doesn't cover a green's survey or the rules, which a screen may replace. That a screen names the right green, day or area is only tested, and so is planner.stet's planning and saving of the result.

The proofs take these as given:
- `Point.distance_squared` is the square of the distance between two points. The other measures that the claims use, such as the distance to an edge and the steepest slope in a circle, have claims of their own.
- A call returns, and doesn't panic. The types' ranges, and that a flag's day is in the week, are checked at run time.
- Rule 11 rests on Stet's model of a page, which is experimental.

The rest is only tested: balance and rotation, which are preferences among the fair places and not guarantees; finding today's date; and everything else that the page draws, saves and does. The tests compare the inside of an outline, the curves, the slopes and the wear with plain versions or known answers.

## Where the brief is silent

- **If no place is fair,** the green still needs a hole. It gets the least bad place as a *stopgap*, which is never called a suggestion, and is marked in red on the screen and as "Not fair" on the sheet. A flag that's placed by hand may go anywhere on the green, and is marked in the same way if it isn't fair.
- **The least bad place** is found by asking these in order, and the first that tells two places apart decides. Is it outside the saved areas? How far short is it of the edge distance? How far over the slope limit is it, with an unknown slope worst of all? Is it clear of resting cups? How worn is it?
- **A whole-pace place** is at least one pace on, and at least one in from the nearer side. If the same paces from both sides end less than half a pace apart, only the one from the left counts.
- **A change can move suggestions,** even today's, if they're no longer fair, and a stopgap moves to a better place. A notice counts the holes whose position changed, and says if today's sheet did. "Keep it here" fixes either in place.
- **A new area** starts in the middle of the green, or as near to it as leaves today's hole alone.
- **A change is refused, with a notice,** if another tab has changed that green or the rules since they were shown, or if its flag's day has just ended. A dialog keeps what was typed, and saves it if it's asked again.
- **A tournament's area** is kept through the tournament's day. On that day a flag can be put in it by hand with no warning.
- **The planned hole is taken to be the one that was cut.** Days that were never planned, because the page wasn't opened for over a week, leave no wear.
- **If the device's date goes back,** the holes beyond the new week are kept until their days come round. Those inside it are planned like any others, so an old cup there can move. **If it's wrongly far ahead,** the flags and the resting cups are safe for three weeks.
- **Wear** is the weekday's usual rounds, heaviest at the hole and lighter along the path to the exit. It fades evenly over the days of rest.
- **A square pace whose middle is more than 8 paces from every spot height** has an unknown slope, and isn't taken to be flat.
- **A day is balanced** if front, middle and back are within two holes of each other, and so are left, center and right. A fair suggestion isn't moved for balance, so after heights have been added one by one, suggest the week again.
- **A curved outline** needs fairly evenly spaced points. One whose curve would loop is refused.
- A pace is a yard, and heights are in centimeters. A course has up to 36 greens, each within 60 paces of its survey's origin, with up to 100 outline points and 200 heights. A backup is refused if a green in it has over 500 holes, or two on one day.

## The code

| In site/src | |
|-|-|
| rules/ | Geometry, slope, wear, fairness, planning and changes to a course, with no page in them |
| drawing/ | Turning a green into SVG paths |
| planner.stet | The current plan, with saving and undo |
| views/ | The screens, each with its styles and page tests |

The page uses Stet's look, data_table, undo, uploads, icons, tabs, dialog, toasts, tooltips and shortcuts. It leaves out these parts:
- **zoomable,** since a drag or an arrow key on the map has to move a flag and not pan, and a green always fits.
- **panes,** since the map is square, and the window's height sets its size.
- **menus,** since the course's commands need fields and a file button, which suit a dialog.
- **data_table for the sheet,** which is a list of drawings that has to fit one page.
