# Reviews

## 2027-01-09, at f871f7b

Three bugs were seen, and the first loses data. None breaks the spec's four promises or the two that putting a tournament off must hold.

In the cases below, today is Monday, March 1, 2027, and the rules are the default ones. A plain green is a level rectangle, 24 wide and 30 deep, with readings every 6 paces and its exit at the middle of the front edge.

### What was tried

- 660 random steps through the served page in Chromium, over 455 days on the sample: planning, putting off and removing tournaments, flags, printing, releasing, new rules, reloads and midnights. After each, a separate script checked that there was one hole a day, that the paces led to it, and that each suggestion kept clear of the edge, the areas, the resting cups and the held turf. It didn't check slope or wear. Putting off moved no pin, one Undo always took it back, and no refusal changed anything.
- Putting off from two tabs, restoring a backup (whole, cut short, and with odd characters in a name), a date that's a year ahead and then put right, small greens, strict rules, and printing to Letter and A4.
- 36 greens with 96 rounds. Reloading, and putting a tournament off, each took about half a second.

### Bugs, worst first

**1. A replaced course is lost after 100 changes, though the page promised that Undo would bring it back.**
- *Input:* In the Course dialog, start a new course and answer "Replace". On Survey, type 35 spot heights on each of three greens. Then press Undo until it's disabled, on the same day and in the same tab. Stepping a flag 100 times with the arrow keys does it too, and 99 times doesn't.
- *Right answer:* The old course comes back, or the question gives the limit. It says "Undo can bring it back today, until you leave the page or use it in another tab", and someone may skip the backup because of that. README.md gives no limit either.
- *What happened:* Undo stopped after 100 steps, still in the new course. The old one, with its surveys and pins, was no longer in the browser, and nothing had warned of it.

**2. The Sheet says that a green has changed since printing, when it hasn't.**
- *Input:* On the sample, print today. On Flags, press "Suggest a spot instead" for green 1, which gives 14 · 11L again. Open the Sheet.
- *Right answer:* No green is named, since every figure is as it was printed. README.md says that the Sheet names "the greens that aren't as printed".
- *What happened:* "Green 1 has changed since then, so print again", even after a reload. Greens 2 to 5 each did the same.

**3. On a course with one green, giving up the printed hole releases the day.**
- *Input:* On one plain green, move today's flag to 15 · 12L and print. Press "Suggest a spot instead", and open the Sheet.
- *Right answer:* The day is still fixed, and the Sheet names green 1. README.md says "A printed day stays fixed while single holes are changed", and the sample's does.
- *What happened:* The hole went to 25 · 11R with a passing notice to print again. The Sheet then showed no sign that the day had been printed, and no "Release the day".

### For the owner to decide

Each of these was seen. None is counted as a bug, since README.md allows it or an owner could want it.

1. **Should putting off warn when it spoils another tournament?** On the sample, plan three rounds from March 10 and three from March 27, and print March 27. Put the first off to March 20. Eleven of the second's pins stop being fair, five of them on the printed sheet. They're marked on the screen, but the notice doesn't mention them, and nothing says to print again.
2. **Should today's printed round stop a put-off?** The ticket allows putting off on the first day, when the sheet will usually have been printed. It's refused until that day is released.
3. **Should a later pin be able to move today's hole, which may have been cut?** On the sample, put green 1's pin for March 6 at 14 · 11L. Today's unprinted hole goes from there to 13 · 10R, with a notice, and the first spot no longer counts as an old cup. Printing prevents that, but not from the browser's own menu.
4. **Should stopgaps spare a pin from wear?** On a level green 14 paces square, with readings every 2 paces and its exit at the middle of the front, plan one round on March 8. The proposed pin is marked at once, at 226% of the wear limit, since the three days before it become stopgaps. The map still shows 38 fair spots for it.
5. **Should suggestions give way when a flag helps to wear a pin out?** On a plain green, put March 8's pin at 5 · 12L and March 7's flag at 10 · 12L. The pin reaches 138%, of which 78 come from suggestions. The flag and the pin are marked, and no suggestion moves.
6. **Are readings 6 paces apart close enough?** On a plain green with the back three rows of readings 10 cm higher, 15 · 12L is called fair, at 2.1%. If the rise is really a step two paces long, it's 5.5%.
7. **How should a wrong date be recovered from?** If the device said March 20 when a sheet was printed, and is then put right, putting a tournament off to March 20 is refused with "Release that day first". No screen can reach that day until it's in the week. And after 60 days of use with the date a year ahead, the old cups and a hand-placed flag had gone. After 21 days they were safe, as README.md says.
8. **Which day should be chosen after a put-off?** Open round 2's sheet of a tournament from March 26, put it off to April 2, and press Ctrl+P. That prints and fixes Sunday, March 7, which nobody chose.
9. **Does the sheet have to fit one page?** It takes two with 19 greens or more, and on Letter paper with 18 greens and a course name of 59 characters.
