# Reviews

## 2027-01-09, of 40c21d2 (closed nights)

Dates are nights in 2027, with both ends included. Everything here was seen in the released page, in
Chromium.

### What was tried

- 56 random sessions, of 686 changes in all: closing, reopening, agreeing, releasing, painting, house
  rules and removing a household, with Undo, Redo, reloads and links. After each change, the plan,
  the calendar and the envy table were checked against a separate model. None differed.
- 570 crowded fortnights between closed nights, against every division of them. None left out more
  households than it had to. In 25 a fairer division existed, which led to bug 1.
- Dates typed by key, another time zone, double clicks, two tabs, a killed browser, a whole year
  closed, a cousin's link that releases a stay, odd names, print styles, and eight households who
  paint the whole year. No other browser was tried, nor a real phone or paper.

### Bugs

**1. Two households aren't made to swap stays, though that lifts the worst off and costs nobody.**

- Input: a new plan for Ann, Bo and Cy, in that order, with stays of 3 to 10 nights. Ann longs for
  14–17 July, Bo for 11–16 July, and Cy for 11–13 July.
- Right: Bo has 13–15 July and 500 points, Cy has 10–12 July and 667, and Ann keeps 16–18 July and
  500. Nobody envies anybody. The page gives these figures if those stays are agreed by hand. SPEC.md
  has the page "trading stays to improve the lot of the worst-off household". README.md allows that
  a fairer division may exist, but this one is a single swap of two whole stays, which both want.
- Seen: Bo has 10–12 July and Cy has 13–15 July, with 333 points each, after one trade. Envy says
  both "Bo would rather have the share of Cy, by 167 points" and "Cy would rather have the share of
  Bo, by 334 points".
- It also happens with two households and stays of 2 to 10 nights. Ann longs for 10–11 July. Bo longs
  for 10 July, and welcomes 11–12 July. Ann gets 9–10 July and 500 points, and Bo gets 11–12 July and
  286, and envies her. Swapped, she still has 500, and he has 714.
- Of 426 random plans, in which two to four households each long for 2 to 7 nights of one fortnight,
  8 ended with a swap left that lifts a worst-off household and costs nobody.

**2. A date with a two-digit year is refused for the wrong reason.** This one is minor.

- Input: in Close nights, type 10 and 13 July with the year as 27, so that the fields have 0027.
- Right: "All of the nights have to be in 2027", as for 1927 or 2026. README.md says that dates
  outside the year are refused with the reason.
- Seen: "Choose the first and the last night", though both are filled in. Agree a stay does likewise,
  and so does the year 202. Nothing is changed.

### For the owner to decide

README.md names each of these gaps, and each could hurt a user.

- **Once a stay is agreed as it's shown, closing any night can move many others, and reopening
  doesn't put them back.** In the example, agree Astrid & Jon's 25–27 March. Close 16 November, which
  nobody wants or has. 27 of the 63 stays change, with no warning, and still differ after Reopen.
  Undo restores them, but not after a reload. With nothing agreed, the same closing moves none.
- **A link with one wrong character can open as another plan, with no warning.** One that had
  1 January–30 April closed opened with only 1 January–10 April closed.
- **Replacing the whole plan is final after a reload.** It takes one click in a link's dialog, and
  Undo is then the only way back, unless the old plan's link was kept.
- **Two tabs that save in the same instant lose one change, and neither says so.** That happened in
  all of 10 tries, with clicks timed by a script. A person is unlikely to manage it.
- **Dividing can take a minute.** That took eight households, stays of 1 to 28 nights, and every
  night longed for or welcome at random. The page froze for up to 5 seconds at a time on a busy
  machine. Wishes painted in blocks took at most 9 seconds in all.

## 2027-01-09, a second review, of e7cda0d

The code is the same as above, and that review's two bugs are still open. This one looked at fingers,
keys, printing and the replay. It too used the released page in Chromium, with the year 2027 unless
another is named.

### What was tried

- 553 random plans of two to eight households, in 2000, 2027, 2028, 2100 and 2999, some with closed
  nights or an agreed stay. All 7,533 steps in Trades had the points that their bars add up to, and
  each replay ended on the calendar. None panicked, or left free a stay that someone wanted and could
  have. In 184 of them, a household's longing for all that it wants gave the same calendar as its
  welcoming it.
- 600 households whose wishes meet nobody else's, against the best that each could have. Ten fell
  short, by at most 24 points.
- Printing to PDF, in dark mode and with eight long names. No column of the envy table was lost.
- An emulated phone's pinching, scrolling and flicking, and the keyboard in the house rules and the
  date fields. Ctrl+Z, double clicks on Take, Reopen and Start painting, blocked storage, a link
  opened over saved work on a slow machine, and a first visit in September.
- No other browser was tried, nor a real phone or paper.

### Bugs

**3. On a phone, touching the screen to stop it scrolling paints a night.**

- Input: open the example on a touch screen of 390 by 844. In Wishes, flick up over the months, and
  while the page is still gliding, put a finger down on it and lift it again.
- Right: the page stops, and no wish changes. That's how a phone's scrolling is stopped, and Chromium
  doesn't count it as a click. The test in year_grid.tests says that a finger "scrolls without
  painting".
- Seen: the night that's passing under the finger is painted with the brush, and saved. In one try,
  4 March became longed for by Astrid & Jon, and 20 of the 63 stays changed. It happened whenever the
  finger came down on a night that wasn't already longed for, in 12 tries of 12. In one of them, a
  night marked impossible became longed for. Nothing is said, and Undo is off the screen by then.

**4. Typing a longest stay can lower the shortest one.**

- Input: in the example, set stays of 7 to 21 nights. Tab to Longest stay, and type 14.
- Right: stays of 7 to 14 nights. Only the longest was chosen, and 14 fits the shortest. SPEC.md says
  "No stay is shorter than the agreed minimum".
- Seen: stays of 1 to 14 nights, with no notice. 51 of the calendar's 62 stays are shorter than a
  week, and ten are of one night. One Undo gives stays of 1 to 1, and it takes a second to get back.
- Likewise, with stays of 7 to 28, typing 21 gives 2 to 21. And with 7 to 21 and an agreed stay of 7
  nights, typing 14 asks to release that stay, though it fits.

**5. After the example's cabin is renamed, a click on one night can paint fifteen.**

- Input: open the example in a window of 1300 by 1000. Type "Our hut" as the cabin's name, and without
  pressing Enter, click 6 January. Let the mouse move by one pixel while its button is down.
- Right: 6 January is longed for, and no other night changes.
- Seen: the page jumps up under the pointer as the example's banner goes, and 6–20 January are all
  longed for. With a perfectly still mouse, only the 6th is. A click on the Calendar tab at that
  moment does nothing.

### For the owner to decide

- **A crowded Easter can leave the worst off with 85% of what it could have.** README.md gives 93% for
  stays of 2 to 10 nights, and allows that other years may do worse. Eight households all long for
  Easter, and welcome 30 June–9 August. Two get two nights of Easter each and 164 points, and the
  worst off has 98. Agree 24–25, 26–27 and 28–29 March for the first three, and nobody has under 115.
- **A click with Shift can paint from 1 January.** It paints from the last night that was painted,
  which README.md doesn't mention, but a look at another of the four tabs forgets that night. Click
  10 July, look at Calendar, come back, and click 20 July with Shift. All 201 nights from 1 January
  are longed for, even those that were impossible. Undo takes it back.
