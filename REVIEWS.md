# Reviews

## 2027-01-09, at f871f7b

Three bugs were seen, and the first loses data. None breaks the spec's four promises or the two that putting a tournament off must hold.

In the cases below, today is Monday, March 1, 2027, and the rules are the default ones. A plain green is a level rectangle, 24 wide and 30 deep, with readings every 6 paces and its exit at the middle of the front edge.

### What was tried

- 660 random steps through the served page in Chromium, over 455 days on the sample: planning, putting off and removing tournaments, flags, printing, releasing, new rules, reloads and midnights. After each, a separate script checked that there was one hole a day, that the paces led to it, and that each suggestion kept clear of the edge, the areas, the resting cups and the held turf. It didn't check slope or wear. Putting off moved no pin, one Undo always took it back, and no refusal changed anything.
- Putting off from two tabs, restoring a backup (whole, cut short, and with odd characters in a name), a date that's a year ahead and then put right, small greens, strict rules, and printing to Letter and A4.
- 36 greens with 96 rounds. Reloading, and putting a tournament off, each took about half a second.

### Bugs, worst first

**1. A replaced course is lost after 100 changes, though the page promised that Undo would bring it back.**
- *Input:* In the Course dialog, start a new course and answer "Replace". On Survey, type 35 spot heights on each of three greens. Then press Undo until it's disabled, on the same day and in the same tab. Stepping a flag 100 times with the arrow keys does it too, and 99 times doesn't.
- *Right answer:* The old course comes back, or the question gives the limit. It says "Undo can bring it back today, until you leave the page or use it in another tab", and someone may skip the backup because of that. README.md gives no limit either.
- *What happened:* Undo stopped after 100 steps, still in the new course. The old one, with its surveys and pins, was no longer in the browser, and nothing had warned of it.

**2. The Sheet says that a green has changed since printing, when it hasn't.**
- *Input:* On the sample, print today. On Flags, press "Suggest a spot instead" for green 1, which gives 14 · 11L again. Open the Sheet.
- *Right answer:* No green is named, since every figure is as it was printed. README.md says that the Sheet names "the greens that aren't as printed".
- *What happened:* "Green 1 has changed since then, so print again", even after a reload. Greens 2 to 5 each did the same.

**3. On a course with one green, giving up the printed hole releases the day.**
- *Input:* On one plain green, move today's flag to 15 · 12L and print. Press "Suggest a spot instead", and open the Sheet.
- *Right answer:* The day is still fixed, and the Sheet names green 1. README.md says "A printed day stays fixed while single holes are changed", and the sample's does.
- *What happened:* The hole went to 25 · 11R with a passing notice to print again. The Sheet then showed no sign that the day had been printed, and no "Release the day".

### For the owner to decide

Each of these was seen. None is counted as a bug, since README.md allows it or an owner could want it.

1. **Should putting off warn when it spoils another tournament?** On the sample, plan three rounds from March 10 and three from March 27, and print March 27. Put the first off to March 20. Eleven of the second's pins stop being fair, five of them on the printed sheet. They're marked on the screen, but the notice doesn't mention them, and nothing says to print again.
2. **Should today's printed round stop a put-off?** The ticket allows putting off on the first day, when the sheet will usually have been printed. It's refused until that day is released.
3. **Should a later pin be able to move today's hole, which may have been cut?** On the sample, put green 1's pin for March 6 at 14 · 11L. Today's unprinted hole goes from there to 13 · 10R, with a notice, and the first spot no longer counts as an old cup. Printing prevents that, but not from the browser's own menu.
4. **Should stopgaps spare a pin from wear?** On a level green 14 paces square, with readings every 2 paces and its exit at the middle of the front, plan one round on March 8. The proposed pin is marked at once, at 226% of the wear limit, since the three days before it become stopgaps. The map still shows 38 fair spots for it.
5. **Should suggestions give way when a flag helps to wear a pin out?** On a plain green, put March 8's pin at 5 · 12L and March 7's flag at 10 · 12L. The pin reaches 138%, of which 78 come from suggestions. The flag and the pin are marked, and no suggestion moves.
6. **Are readings 6 paces apart close enough?** On a plain green with the back three rows of readings 10 cm higher, 15 · 12L is called fair, at 2.1%. If the rise is really a step two paces long, it's 5.5%.
7. **How should a wrong date be recovered from?** If the device said March 20 when a sheet was printed, and is then put right, putting a tournament off to March 20 is refused with "Release that day first". No screen can reach that day until it's in the week. And after 60 days of use with the date a year ahead, the old cups and a hand-placed flag had gone. After 21 days they were safe, as README.md says.
8. **Which day should be chosen after a put-off?** Open round 2's sheet of a tournament from March 26, put it off to April 2, and press Ctrl+P. That prints and fixes Sunday, March 7, which nobody chose.
9. **Does the sheet have to fit one page?** It takes two with 19 greens or more, and on Letter paper with 18 greens and a course name of 59 characters.

## 2027-01-09, a second review, at faa23eb

This one looked where the first didn't: slope, wear, the Survey and Areas screens, and other devices. Two more bugs were seen, and the first breaks the spec's promise of gentle ground. The code hasn't changed since the first review, so its three bugs weren't tried again.

As above, today is Monday, March 1, 2027, and the rules are the default ones. Each case starts from a first visit.

### What was tried

All of it was through the served page, in Chromium.
- A year on the sample, a day at a time. A separate script checked each of the 6,570 holes for wear, and for slope against the formula that the sample's heights come from. Every day was balanced, and there was no stopgap. Unrounded, the worst wear was 103% of the limit. For the slope, see question 1.
- About 45 surveys of sloping and tiered greens, L-shaped greens, and a survey from another fixed mark.
- Five languages and time zones, decimal commas, paces from the far side and off the green, double clicks, touch, Ctrl+P in a field and in a dialog, printing in dark mode, full storage, and choosing the same backup twice. Only touch raised anything that could hurt, in question 4.
- Large courses. With 18 greens, each 40 paces across, everything took about a second or less. With 36 that were 118 across, had 200 readings and were too steep everywhere, a reload took 30 seconds and a change 11. No real course is like that.

### Bugs, worst first

**1. A tier makes the steep ground beside it pass as gentle, and holes are suggested there.**
- *Input:* Start a course with one green. Give it a straight-edged outline of `0, 0`, `25, 0`, `25, 30` and `0, 30`, with readings every 5 paces, as the page advises. Each row is level across. From front to back, the rows are at 0, 16, 32, 93, 109, 125 and 141 cm. That's an even 3.5% slope, with a tier between 10 and 15 paces on.
- *Right answer:* Seven stopgaps, marked "Not fair". Each row is at least 3.5% above the one before, the limit is 3.0%, and no reading shows any gentler ground. The spec says that a suggestion always has gentle ground all around it. The page does give seven stopgaps without the tier, for rows at 0, 16, 32, 48, 64, 80 and 96. This isn't the unseen step of README.md's rule 4, since the readings show the tier and the holes aren't on it.
- *What happened:* All seven days got suggestions. Today's is 19 · 6R, "Suggested, and fair", with a slope of "2.6% at most", and the sheet has no mark. The rows on each side of it, at 15 and 20 paces on, differ by 3.5%. A tier of 15 cm is enough on a 3.3% slope (rows at 0, 15, 30, 60, 75, 90 and 105), and it happened with readings 3 and 6 paces apart too.

**2. Suggesting again wears out printed holes and flags that were fair.**
- *Input:* On the sample, print Sunday, March 7. On Week, press "Suggest again from tomorrow" twice. Pressing "Keep it here" for each of Sunday's 18 holes, in place of printing, does it too.
- *Right answer:* Sunday's holes are still fair. Help says to place flags, "and it plans round them", and the week that was replaced shows that it can. README.md says that such a hole is marked if it isn't fair, but not that the page's own choice may spoil it when there's room elsewhere.
- *What happened:* Green 18's Saturday suggestion went to 27 · 5R, one of 184 fair spots, and Sunday's 24 · 4R went from 44% of the wear limit to 111%. Green 11's went from 32% to 100%. Both are marked as not fair on the screen, but there's no notice, and the paper shows them as fair. In 30 presses, 14 left at least one printed hole unfair.

### For the owner to decide

Each of these was seen. None is counted as a bug, since README.md allows it or an owner could want it.

1. **Should a suggestion keep a margin under the slope limit?** This adds to the first review's question 6. On the sample's own ground, with its readings 5 paces apart, 220 of the year's 6,570 suggestions were over 3.0%. The worst was green 5's 20 · 5L, which the page calls "2.9% at most" and is really 4.3%.
2. **Should a new survey warn that it leaves the areas behind?** On a level 24 by 30 green, close an area of radius 5 in the middle. Paste the same survey, measured from the middle of the front and not from its left corner. The area is now on the right edge, and Tuesday's suggestion, 16 · 8R, is on the turf that was closed. Flags, pins and old cups stay behind too: a pin went from 17 · 10R to 17 · 1R. The notice only counts the holes that moved.
3. **Should a tournament's area be kept fresh, as well as free of holes?** Suggestions go right up to its rim, and their cups rest the turf inside it. Open the sample each day until March 16, without planning a tournament. Of the 28 places in green 16's "Club Championship" area, 25 are then resting or worn out.
4. **Should a swipe over the map move a flag?** On a phone 390 by 800, the map takes nearly half of the first screen. Swiping up from the green, to scroll, moved today's printed hole from 14 · 11L to 28 · 8R. There was a passing notice to print again.
5. **Should an earlier suggestion give way to a flag, as it does to a pin?** On the sample, put green 1's Friday flag at 7 · 8R. It's marked as "Near the cup of Mar 3, which is still recovering", though that's only Wednesday's suggestion, and hasn't been cut.
6. **Should "Remove this green" ask first?** It takes the survey, the cups and the pins in one click, and after a reload Undo can't bring them back. The later greens are renumbered, and a green can only be added at the end. If today was printed, there's a passing notice to print again, and then the Sheet names no green.
7. **Should a place count as fair if a small slip in pacing leads far from it?** Take a level green with the outline `0, 0`, `30, 0`, `30, 15.1`, `20, 15.1`, `20, 30` and `0, 30`. There 15 · 14R is fair. Someone who walks a fifth of a pace too far on measures from the other edge, and ends 10 paces away. Only the sheet's small drawing would tell them.
