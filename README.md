# Hole position planner

A web page that plans where to cut the hole on each green of a golf course for the next seven days. It finds fair places, rotates them so that worn turf can recover, balances them over the course, and prints the day's sheet in paces. It has no server, and keeps the course in the browser.

It's written in Stet, whose pages are experimental. It has only been tried in Chromium.

    stet run --watch    # serves it at http://127.0.0.1:8080
    stet test
    stet prove
    stet release        # writes the site to site/dist

## Using it

The first visit shows a sample course. The folder button starts your own, and makes or restores a backup.

- **Survey:** drag each green's outline into shape and add its spot heights, or paste the figures. Mark where players walk off.
- **Rules:** set the edge distance, the slope limit, the days of rest and the rounds that are played.
- **Areas:** save a circle for a tournament, or close one for repair, until a date.
- **Flags:** drag any day's flag, step it with the arrow keys or type its paces. The panel judges it as it moves, and the map can show the fair spots, the slope or the wear.
- **Week** shows every hole at once, and **Sheet** prints a day. "18 · 6L" means 18 paces on from level with the front of the green, and then 6 in from its outermost left edge at that depth.

## The rules, and what's proved

The week's holes, on the screen and on the sheet, always come from a `Plan`. These hold for every `Plan`, and site/src/rules/promises.stet states the first five.

1. **Each green has exactly one hole on each of the seven days.**
2. **A hole's paces lead to its spot,** to a hundredth of a pace. Holes only go a whole number of paces from the edges, so nothing is rounded for the sheet. Writing those numbers on the sheet is only tested, and so is telling the inside of an outline from the outside.
3. **A suggested hole is at least the required distance from every part of the outline.** Making a curved outline from the surveyed points is only tested.
4. **No ground within the set radius of a suggested hole is over the slope limit, or has an unknown slope.** That's by the slope that the page works out for each square pace. Working it out from the spot heights is only tested, and a bump between two readings can't be seen.
5. **A suggested hole is outside every saved area, clear of every cup that's still resting, and on turf that's under the wear limit.** The amount of wear is an estimate, and its formula is only tested.
6. **A green only goes without a suggestion when a flag was placed by hand, or none of its whole-pace places is fair.** That the list of those places is complete is only tested.
7. **Planning keeps the last 28 days' holes, and the flags that were placed by hand** for the week. Such a flag goes to the nearest whole-pace place if the outline changes.

The claims share a few small helpers with the code, such as `Point.is_within` and `Green.hole_on`, so read those as part of the claims.

The rest is only tested: balance and rotation, which are preferences among the fair places and not guarantees; that a suggestion stays put while it's fair; and everything that the page draws, saves and does.

## Where the brief is silent

- **If no place is fair,** the green still needs a hole. It gets the least bad place as a *stopgap*, which is never called a suggestion, and is marked in red on the screen and as "Not fair" on the sheet. A flag that's placed by hand may go anywhere on the green, and is marked in the same way if it isn't fair.
- **A change can move suggestions,** even today's, if they're no longer fair. A notice says so. "Keep it here" fixes one in place.
- **A tournament's area** is kept through the tournament's day. On that day a flag can be put in it by hand with no warning.
- **The planned hole is taken to be the one that was cut.** Days that were never planned, because the page wasn't opened for over a week, leave no wear.
- **Wear** is the weekday's usual rounds, heaviest at the hole and lighter along the path to the exit. It fades evenly over the days of rest.
- **Ground more than 8 paces from every spot height** has an unknown slope, and isn't taken to be flat.
- **A day is balanced** if front, middle and back are within two holes of each other, and so are left, center and right.
- A pace is a yard, and heights are in centimeters. A course has up to 36 greens, each within 60 paces of its survey's origin, with up to 100 outline points and 200 heights.

## The code

| In site/src | |
|-|-|
| rules/ | Geometry, slope, wear, fairness and planning, with no page in them |
| drawing/ | Turning a green into SVG paths |
| planner.stet | The current plan, with saving and undo |
| views/ | The screens, each with its styles and page tests |

The page uses Stet's look, data_table, undo, uploads, icons, tabs, dialog, toasts, tooltips and shortcuts. It leaves out these parts:
- **zoomable,** since a drag or an arrow key on the map has to move a flag and not pan, and a green always fits.
- **panes,** since the map is square, and the window's height sets its size.
- **menus,** since the course's commands need fields and a file button, which suit a dialog.
- **data_table for the sheet,** which is a list of drawings that has to fit one page.
