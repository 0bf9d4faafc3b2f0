# Reviews

## 2027-01-09, of ea9c73b

One bug, in what the page shows. I found none in who is invited, hired or counted.

### The bug: an open tip keeps its old figures while the page moves on

**Input.** In a new market 1, press Next month, open Months, choose 4× and press Play. Rest the
pointer on February in the chart of jobs filled, and leave it there until March.

**The right answer** on March 5 is "February: 86.6%, old habit 86.6%", which is where the dot is
drawn. README.md keeps "so far" for a month that's under way, and a tip is the only place where
Months gives a month's figure.

**What it did.** On March 5 the tip still read "February so far: 75.0%, old habit 75.0%", from the
day on which it opened. That's below the foot of the chart's axis. Moving the pointer within the
column doesn't renew it. It's the same at 1×, and in two other places:

- On the floor, with the clock running and the arrow keys on Jun Mensah, the tip read "0 open
  invitations" and "3 hires in 30 days" on January 23. The right figures were 4 and 2.
- Open "How many is enough?" and point at 12 in the chart of jobs filled before that year has been
  played. The tip stays at "At 12: –" after the result, 92.4%, is in.

### For the owner to decide

1. **A move in a second window can be undone without a word.** README.md says that the later of two
   close saves wins, but a clock at 4× or 16× saves up to ten times a second. With one window playing
   October at 16×, 14 of 150 moves in the other were lost: a preset, a switch, Next month or a fresh
   start. The clock kept running, and both windows went back to the old year. Where I timed it, the
   two saves were 1 to 14 ms apart. None of 60 moves was lost at 1×. Is that often too often?
2. **"Your changes" leaves out a policy that didn't last to the end of its day.** Take Patient waves,
   and on February 1 play Invite everyone for 18 hours before going back. The log lists Patient waves
   twice, and never the waves of twelve. The code means to keep one change a day, but neither the
   page nor README.md says so.
3. **A newcomers' turn is never made up** if none of them is free. Under the ticket's Careful in
   market 1, with "Seats for newcomers" at 50%, 4,283 of the year's 11,366 seats were reserved, which
   is 38%. The page shows only the 50%.
4. **On a short phone screen the year's report opens scrolled to its buttons.** At 390 × 664, after a
   year of the old habit, the headline and the count of goals met are out of sight above.
5. README.md's question on extra seats for people who are fully booked is still open.

### What I tried

All of it was on the built page in Chromium, but for the counts of seats and the slips.

- 80 saves in random markets, many of them whole years, with extreme settings and up to 40 changes
  of policy. The tiles, and the lead's own figures in each row of Jobs, matched a separate simulation
  in JavaScript. No save took as long as a second to open. By that simulation, none of the 9,999
  markets needs more places for jobs than the floor has.
- Two windows, a frozen tab, coming back by the Back button, full storage (the page warns), a save
  cut short (its text is kept aside), odd market numbers, and a double click into the report.
- Searching and sorting the freelancers, typing the shortcuts into the search, a rehearsal against
  its real year, and screens from 320 to 1,400 pixels wide.
- Four slips in a copy of the code, with which every claim was still proved: a lost job forgets its
  proposals, a client stays a day past the deadline, the worn out are said to have given up waiting,
  and the year's figures leave out December. The committed code has none of these.

## 2027-01-09, of 54ee8bd

A second look, where the review above didn't go. I found two bugs, both in getting at a tip, and
none in who is invited, hired or counted. The code is the same, so that review's findings still stand.

### Bug 1: on a touch screen, no tip can be opened

**Input.** On a phone (390 × 844) or a tablet (1,180 × 820), in a new market 1, tap Next month and
then Months. Tap January in the chart of jobs filled, or hold a finger on it.

**The right answer** is "January: 88.5%, old habit 88.5%", which the arrow keys show on that same
screen. The page is fitted to phones, and README.md sends the lead to the tips for a month's figures
and its two reasons for leaving. Months gives them nowhere else.

**What it did.** The column was shaded and took the focus, and no tip came. It's the same in "How
many is enough?", on the ring's seats, on the talent chart's dots and on a tile's heading. So with a
finger alone, the lead can't read a month's or a rehearsed year's figures, or learn who a seat or a
dot is.

### Bug 2, a small one: the keyboard skips "Who gets the work"

**Input.** In a new market 1, press Next month, open Freelancers, and press Tab and the arrows.

**The right answer** is that Tab stops at the chart, and the right arrow shows "Esi Ferrari: 15", as
the mouse does. README.md and the help both say that in a chart the arrows show each mark's tip.

**What it did.** Tab goes past it to the talent chart, and no bar ever gets the focus. The test of
the keyboard leaves these bars out on purpose, since the table has the same figures. But README.md
and the help name no exception, and README.md lists "the keyboard reaches each tip" as tested.

### For the owner to decide

1. **Scrolling the policy on a phone can change it.** In a new market 1, open Policy and swipe
   straight up, starting on the right part of the "Rush jobs" slider. The sheet scrolled, and the
   setting went from 100% to 250% and was saved. A bare slider does this in Chromium too, but here
   nine of them span a sheet that has to be scrolled.
2. **Freelancers includes people who left before January.** After a year of the old habit in market
   1, the tile and the report say that 56 left, and the table marks 57. The extra one is also among
   the "74 of the 126" who got no hires this year. The two counts differed in 24 of 30 saves, by up
   to 3. Should those people be left out, or marked?
3. **A tab left open from before top-ups shows other figures for the same year,** with no warning.
   On July 1 under Careful with top-ups in market 1, it showed 89.3% filled, and the new tab 91.7%.
   Nothing is lost: a move in the old tab isn't saved, and it says so then.

### What I tried

All of it was on the released page in Chromium. Touch was Chromium's emulation, and not a real device.

- About 650 random moves with the real controls, often with the clock running. At 81 points I compared
  all that Floor, Months, Jobs or Freelancers drew with a fresh load of the save, and it was the same.
- 30 saves, mostly with extreme policies. Each wave in 409 stories agreed with its own size, chances
  and "short". The stories agreed with the ring's counts and the table's inboxes, the table's hires
  and unpaid hours with the tiles, and Months' departures with their tile.
- A rehearsal whose worker can't be loaded, and one interrupted by 25 presses of presets, by other
  tabs and by another market. Each came out as an undisturbed one does.
- The year ending under a lost job's story, the policy's sheet and the table's menu, and then
  starting over. The shortcut N with Caps Lock, on a slider and inside dialogs. Storage that the
  browser refuses, where the page plays on and warns.
