# Reviews

## 2027-01-09, of ea9c73b

One bug, in what the page shows. I found none in who is invited, hired or counted.

### The bug: an open tip keeps its old figures while the page moves on

**Input.** In a new market 1, press Next month, open Months, choose 4× and press Play. Rest the
pointer on February in the chart of jobs filled, and leave it there until March.

**The right answer** on March 5 is "February: 86.6%, old habit 86.6%", which is where the dot is
drawn. README.md keeps "so far" for a month that's under way, and a tip is the only place where
Months gives a month's figure.

**What it did.** On March 5 the tip still read "February so far: 75.0%, old habit 75.0%", from the
day on which it opened. That's below the foot of the chart's axis. Moving the pointer within the
column doesn't renew it. It's the same at 1×, and in two other places:

- On the floor, with the clock running and the arrow keys on Jun Mensah, the tip read "0 open
  invitations" and "3 hires in 30 days" on January 23. The right figures were 4 and 2.
- Open "How many is enough?" and point at 12 in the chart of jobs filled before that year has been
  played. The tip stays at "At 12: –" after the result, 92.4%, is in.

### For the owner to decide

1. **A move in a second window can be undone without a word.** README.md says that the later of two
   close saves wins, but a clock at 4× or 16× saves up to ten times a second. With one window playing
   October at 16×, 14 of 150 moves in the other were lost: a preset, a switch, Next month or a fresh
   start. The clock kept running, and both windows went back to the old year. Where I timed it, the
   two saves were 1 to 14 ms apart. None of 60 moves was lost at 1×. Is that often too often?
2. **"Your changes" leaves out a policy that didn't last to the end of its day.** Take Patient waves,
   and on February 1 play Invite everyone for 18 hours before going back. The log lists Patient waves
   twice, and never the waves of twelve. The code means to keep one change a day, but neither the
   page nor README.md says so.
3. **A newcomers' turn is never made up** if none of them is free. Under the ticket's Careful in
   market 1, with "Seats for newcomers" at 50%, 4,283 of the year's 11,366 seats were reserved, which
   is 38%. The page shows only the 50%.
4. **On a short phone screen the year's report opens scrolled to its buttons.** At 390 × 664, after a
   year of the old habit, the headline and the count of goals met are out of sight above.
5. README.md's question on extra seats for people who are fully booked is still open.

### What I tried

All of it was on the built page in Chromium, but for the counts of seats and the slips.

- 80 saves in random markets, many of them whole years, with extreme settings and up to 40 changes
  of policy. The tiles, and the lead's own figures in each row of Jobs, matched a separate simulation
  in JavaScript. No save took as long as a second to open. By that simulation, none of the 9,999
  markets needs more places for jobs than the floor has.
- Two windows, a frozen tab, coming back by the Back button, full storage (the page warns), a save
  cut short (its text is kept aside), odd market numbers, and a double click into the report.
- Searching and sorting the freelancers, typing the shortcuts into the search, a rehearsal against
  its real year, and screens from 320 to 1,400 pixels wide.
- Four slips in a copy of the code, with which every claim was still proved: a lost job forgets its
  proposals, a client stays a day past the deadline, the worn out are said to have given up waiting,
  and the year's figures leave out December. The committed code has none of these.
