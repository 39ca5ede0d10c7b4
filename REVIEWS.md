# Reviews

## 2027-01-09, of 40c21d2 (closed nights)

Dates are nights in 2027, with both ends included. Everything here was seen in the released page, in
Chromium.

### What was tried

- 56 random sessions, of 686 changes in all: closing, reopening, agreeing, releasing, painting, house
  rules and removing a household, with Undo, Redo, reloads and links. After each change, the plan,
  the calendar and the envy table were checked against a separate model. None differed.
- 570 crowded fortnights between closed nights, against every division of them. None left out more
  households than it had to. In 25 a fairer division existed, which led to bug 1.
- Dates typed by key, another time zone, double clicks, two tabs, a killed browser, a whole year
  closed, a cousin's link that releases a stay, odd names, print styles, and eight households who
  paint the whole year. No other browser was tried, nor a real phone or paper.

### Bugs

**1. Two households aren't made to swap stays, though that lifts the worst off and costs nobody.**

- Input: a new plan for Ann, Bo and Cy, in that order, with stays of 3 to 10 nights. Ann longs for
  14–17 July, Bo for 11–16 July, and Cy for 11–13 July.
- Right: Bo has 13–15 July and 500 points, Cy has 10–12 July and 667, and Ann keeps 16–18 July and
  500. Nobody envies anybody. The page gives these figures if those stays are agreed by hand. SPEC.md
  has the page "trading stays to improve the lot of the worst-off household". README.md allows that
  a fairer division may exist, but this one is a single swap of two whole stays, which both want.
- Seen: Bo has 10–12 July and Cy has 13–15 July, with 333 points each, after one trade. Envy says
  both "Bo would rather have the share of Cy, by 167 points" and "Cy would rather have the share of
  Bo, by 334 points".
- It also happens with two households and stays of 2 to 10 nights. Ann longs for 10–11 July. Bo longs
  for 10 July, and welcomes 11–12 July. Ann gets 9–10 July and 500 points, and Bo gets 11–12 July and
  286, and envies her. Swapped, she still has 500, and he has 714.
- Of 426 random plans, in which two to four households each long for 2 to 7 nights of one fortnight,
  8 ended with a swap left that lifts a worst-off household and costs nobody.

**2. A date with a two-digit year is refused for the wrong reason.** This one is minor.

- Input: in Close nights, type 10 and 13 July with the year as 27, so that the fields have 0027.
- Right: "All of the nights have to be in 2027", as for 1927 or 2026. README.md says that dates
  outside the year are refused with the reason.
- Seen: "Choose the first and the last night", though both are filled in. Agree a stay does likewise,
  and so does the year 202. Nothing is changed.

### For the owner to decide

README.md names each of these gaps, and each could hurt a user.

- **Once a stay is agreed as it's shown, closing any night can move many others, and reopening
  doesn't put them back.** In the example, agree Astrid & Jon's 25–27 March. Close 16 November, which
  nobody wants or has. 27 of the 63 stays change, with no warning, and still differ after Reopen.
  Undo restores them, but not after a reload. With nothing agreed, the same closing moves none.
- **A link with one wrong character can open as another plan, with no warning.** One that had
  1 January–30 April closed opened with only 1 January–10 April closed.
- **Replacing the whole plan is final after a reload.** It takes one click in a link's dialog, and
  Undo is then the only way back, unless the old plan's link was kept.
- **Two tabs that save in the same instant lose one change, and neither says so.** That happened in
  all of 10 tries, with clicks timed by a script. A person is unlikely to manage it.
- **Dividing can take a minute.** That took eight households, stays of 1 to 28 nights, and every
  night longed for or welcome at random. The page froze for up to 5 seconds at a time on a busy
  machine. Wishes painted in blocks took at most 9 seconds in all.
