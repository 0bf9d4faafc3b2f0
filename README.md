# Offers Waiting for an Answer

You run a simulated freelance marketplace for a year, and decide how many people each job invites.
Invite too few and the client leaves. Invite too many and proposals go unpaid until freelancers
quit. Meanwhile the favorites are swamped, and newcomers never get a chance.

The console sends a job's invitations in **waves**. A wave is a group of people who are invited at
once, and another may follow if the job is still open. Your **policy** says how large the waves are,
when they go out and who is in them. You inherit **the old habit**, which sends one wave to the seven
best-rated people who are free. A twin of your market keeps that habit, with the same jobs, people
and luck, so you can always see what your changes did.

You have **four goals** for the year, each with a tile at the top of the page.

- At least 90% of jobs are filled.
- Unpaid proposals cost at most 3.5 hours for each hire.
- At most 35% of hires go to the early winners, who won the most before you took over.
- At most 25 freelancers leave, whether they're worn out by unpaid proposals or give up waiting.

The people's behavior is made up, and isn't fitted to any real marketplace. SPEC.md is the brief.

## Playing a year

It's a web page with no server, written in Stet. The first command serves it, and needs Node 22.15
or later. The second writes a site that you can host.

    stet run --watch    # http://127.0.0.1:8080
    stet release        # site/dist

A first visit begins on January 1 in market 1. Press **Patient waves**, and then press **Next month**
twelve times. The report says "Market 1: 2 of 4 goals met" and "Still looking for the balance".

| | Your year | The old habit |
|-|-|-|
| Jobs filled | 92.2% | 87.0% |
| Unpaid effort per hire | 3.2 h | 3.9 h |
| Early winners' share | 46.4% | 45.0% |
| Freelancers who left | 55 | 56 |

Press **Try this market again** to do better, since all four goals can be met. **Start the year**
runs the clock, and you can change the policy as the months pass. P plays or pauses, N goes to the
next month, and ? explains the model and the settings. The tabs show what's going on.

- **Floor** draws each invitation as a thread from a job to a freelancer. Choose a job to read its
  story: whom each wave invited, what the console expected, and what came of it.
- **Months** charts the four goals, and logs your changes.
- **Jobs** shows which kinds of job are lost, and why. Each lost job in its list has a story too.
- **Freelancers** shows who gets the work, and can reveal the talent that the console can't see.
- **How many is enough?** rehearses the whole year under your policy, at twelve sizes of wave.

## What's proved

These rules must always hold, and `stet prove` shows that they do for every market and policy. The
first three are the brief's. "The books" are the market's record of its people, jobs, invitations
and reviews.

### Invitations and hiring

- **Invitations go only to people with the required skills and free capacity.** Capacity counts jobs
  in hand, and not invitations, and nobody works on more. Anyone who holds an open invitation is
  still in the market and still has room for the job. Nobody is invited to the same job twice.
  Nothing changes a person's skills or capacity, or what a job needs.
- **A job is awarded once, and its other invitations close at that moment.** It goes to someone who
  sent a proposal, and its winner and invitations never change again. If it takes the winner's last
  slot, their invitations to other jobs close too, and nobody else's do. A proposal that's closed
  in either way counts as unpaid.
- **Rankings use only observed replies and reviews.** Two people with the same replies and reviews
  get the same score. Two markets whose books read the same send the same invitations under the same
  policy, whatever anybody's hidden talent is.
- **A rating counts the reviews of that person's own jobs, each once.** A review depends on luck and
  the worker's talent, and on nobody else's. More stars from as many reviews, or more proposals from
  as many replies, never lower a score.
- **An invitation with no answer lapses after exactly two days.** A lapse counts against its holder,
  and never raises their reply chance. An invitation that closes sooner doesn't count against them.
- **Your market runs on your policy,** and its twin on the old habit.

### Waves

An invitation is open while it waits for an answer or its proposal stands, and a person's inbox is
their open invitations. Somebody is "free" for a job if the first rule above lets them be invited
and they're under any inbox limit. **Two-skill jobs ignore the inbox limit** lifts the limit for
those jobs, though their invitations still fill inboxes as other jobs see them.

- **A wave goes out when it's due, and not before.** A job's first is due at once, and each later one
  when the wait since the last is over. With **Skip the wait when nobody's left**, it's also due if
  none of the job's invitations is open. None goes out beyond "Waves, at most". A wave that's due is
  held back only if there's nobody to invite once the other jobs have had their waves.
- **A wave is the size that the policy asks for that job.** It's full at a fixed number of people,
  or under **Console decides** once their reply chances add up to the aim, and always at twelve.
  **Rush jobs** scales the number or the aim if the client allows two days in all, and **Long
  proposals** does if a proposal takes three hours. The two multiply, and the result is rounded once,
  halves up. A number of people is kept within 1 to 12. An aim is rounded to hundredths, and may pass
  its slider's ends. A wave goes out short only if it runs out of people, and isn't filled afterward.
- **A seat by rank goes to the free person with the highest score.** Whoever has waited longer for an
  invitation wins a tie.
- **Newcomers get their turn, if one of them is free.** A newcomer has fewer than three reviews. At a
  share of 20%, every fifth invitation is their turn, counting across all jobs and all kinds of seat.
  That seat is reserved for the free newcomer who has waited longest, even one who never proposes,
  and no other seat is reserved. If none is free, it's filled like any other. The turn isn't made up,
  so they can get fewer reserved seats than their share.
- **An extra seat is a last resort.** With **Top up short waves**, a wave that isn't full once every
  free person is in it goes on to those whom only the inbox limit kept out, even if nobody was free.
  They have extra seats, and nobody else does, so an extra seat is never a reserved one. The emptiest
  inbox comes first, and rank breaks a tie.
- **What's recorded of a wave is true, and never changes.** That's what it was sized for, who has
  which kind of seat, and whether it went out short or early. It's early only if the wait then in
  force wasn't over.

### Figures

- **The counts behind the four goals match the books.** They are the jobs closed and filled, the early
  winners' hires, the unpaid hours, and the departures for each reason. A job counts in the month in
  which it closes, every month has 30 days, and nothing is counted in two. In a tip, the two reasons
  for leaving add up to the total.
- **The early winners are all different people,** and nobody who was left off had won more.
- **Each lost job has exactly one reason,** which never changes, and no other job has one. It's "Too
  few people free" if nobody was invited or a wave went out short, and a wave that never went out
  doesn't count. Otherwise it's "No proposal" if nobody ever sent one, or else "None chosen".
- **Each group of rows in Jobs adds up to all jobs,** in jobs closed and filled, unpaid hours and each
  reason. In every row, the jobs filled and lost add up to those closed, and the row for all jobs has
  the tiles' counts. The list has the twenty latest lost jobs in order, or as many as there are, and
  the newer job wins a tie.
- **Freelancers marks as many people as gone as the tile says left,** and lists as many others as are
  still here, for any period that reaches to the present.
- **The report advises only moves that the policy's ranges allow.** Of a goal's three moves, it picks
  the first two that are allowed, or as many as there are.

The limits in package.stet make the compiler refuse the ways around these rules. Only one chart may
call `reveal_talent`, and nothing else outside simulation/ may call the crowd, the clients or the
dice. Only the console may invite, and only the simulation may change the books in any other way.
Only session.stet may set the year's policy, and only the policy panel and the rehearsal tab may ask
it to adopt one.

The proofs take the ranges of a policy's settings as given, and a job's two to four days and one to
three hours. Those are checked at run time, as are any indexes and sums that aren't proved safe, and
no proof speaks of a step that panics. Talent may affect anything that the simulated people do, so it
does reach the books, through reviews and through whom clients hire. What's proved is that the
console sees nothing else. A rehearsal plays the real people too, but it's you who acts on it.

## What's only tested

- The rules on ranks use the console's own formulas for a score, a rating and a reply chance. Those
  are only tested, as is that the newcomers' turns add up to their share. console/model.tests
  compares the console with a slow one, on random markets and policies.
- The counts take the books as they find them. Tests check that a lost job's proposals are booked as
  unpaid, that a client leaves at the deadline, and that each reply and each reason for leaving is
  the one that the simulated person gave.
- Tests check that people and seasons behave as the help and the brief say, and that over many jobs
  a person's reviews come to what their talent deserves. They also check that the twin meets the same
  jobs and people, and that all four goals can be met in market 1.
- No proof says what the page draws, which period or row it counts a job in, or that a control sets
  the policy that it shows. Page tests read back the rates, charts, lists, stories and advice, and
  compare them with the owner's figures or with sums that are worked out separately from the market's
  history. They cover the example above, that the hires and unpaid hours in Freelancers add up to the
  tiles', that jobs on the floor never overlap, and that the page fits a phone.
- "The other rules", below, rest on tests alone. For older saves, seven whole years are compared with
  checksums from before the newer settings, and two such saves are opened. No test covers a touch
  that stops a gliding page, since a test's page never glides.

## Known limits

- "Your changes" keeps only the last change of each day.
- If two tabs save within a few milliseconds, the later save wins. So a move in one window can be
  lost while another plays at 4× or 16×, unless you pause first.
- A tab left open from an older version can show other figures until it's reloaded.
- On a short screen the report opens scrolled to its buttons.
- Stet's pages are experimental. This one has been tried only in Chromium, and touch only in
  Chromium's emulation of it.

## The other rules

### The market and the policy

- A change of policy applies to jobs that are already open, from their next wave. When several jobs
  want the same people, the oldest picks first.
- Rush jobs goes from 100% to 300%, and Long proposals from 25% to 100%. The old habit and the presets
  have both at 100%, and all three switches off.
- With one wave, the wait and the switch that skips it are disabled. With no inbox limit, the other
  two switches are. A disabled switch does nothing and keeps its position, and "Your changes" leaves
  it out.
- Once an invitation is sent, its kind of seat makes no difference to what becomes of it. An answer
  at exactly 48 hours is in time.
- "Proposals expected" assumes that everyone has time to answer. Jobs often close sooner, so fewer
  arrive. A job's story, the hint under the aim and the help each say so.
- The early winners are the ten who won most in the two months before January.
- The goals are the same in every market, even where no fixed policy meets them.

### Saves

- The year is saved in the browser, and every tab shows that same year. A move in one tab stops the
  clock in the others.
- A save holds only your moves, so it replays under the simulation of the day. Older saves open and
  play as they did, with the old habit's value for any setting that they lack.

### What the page shows

- Until the year starts, the tiles, Jobs and Freelancers cover last December, and then they cover the
  year so far. The goal for departures is always for the whole year. Its tile says which period each
  of its numbers is for, and judges the count so far.
- In Months, a month that's under way has hollow dots, and its tips begin with words such as "April
  so far".
- Jobs has a row for all jobs, and then rows by days allowed, proposal hours and skills needed. A
  rate with nothing to divide by is a dash. A row that misses the goal for jobs filled is marked, in
  last December too, but never one with no closed job.
- A job's story gives the days allowed, any reason for its loss, and what's recorded of each wave.
- The table, charts and sentences in Freelancers leave out anyone who left before the period began.
  The Floor keeps their seats.
- A rehearsal comes out just as this market's real year does, so it gives away the result. Beside the
  total of departures, it draws a line for each reason. The tips for departures give all three
  numbers, there and in Months.

The report's moves for each missed goal are below, and it goes by the policy in force at the year's
end. If no move is left, it says only that those three are at their ends. It keeps its moves even
where two goals pull opposite ways. A wave's size is whichever of the fixed number and the aim is in
use, a disabled slider can't move, and no inbox limit is the loosest.

| Missed goal | Moves |
|-|-|
| Jobs filled | More waves, larger waves, a looser inbox limit |
| Unpaid effort, or departures where more were worn out than gave up waiting | Smaller waves, a longer wait between waves, fewer waves |
| Early winners' share, or any other departures | A tighter inbox limit, more seats for newcomers, larger waves |

### Tips, keys and touch

- In a chart, the ring or the bar of seasons, the left and right arrows show each mark's tip.
- An open tip keeps up with the page, and stays open through P and N. It closes if its mark goes or a
  dialog opens, and on Escape, Tab, a click or a scroll. If marks move under a resting pointer, the
  tip is for whichever comes under it, and if none does, it follows its own.
- A tap on a column, a bar, a dot, a seat, a season or a tile's heading opens its tip, wholly on the
  screen, until you tap something else or scroll. A tap on the tip goes to whatever it covers. Buttons
  and the ring's jobs act on the first tap, and open no tip.
- The policy changes only when you set a control, and never by scrolling. A finger sets a slider by a
  tap, once it's lifted, or by a drag that begins sideways. A swipe that begins up or down sets
  nothing, wherever it goes next, and nor does a touch that stops the page from gliding.

## The code

Everything is in site/src/, and only session.stet, app.stet and views/ have vars or views. To check a
change, run `stet prove --thorough` and then `stet test --thorough --scripts`.

| Where | What |
|-|-|
| market/ | The books: jobs, invitations and observed records, with the rules as claims on their types |
| console/ | The policy, the ranking, and a wave's timing, candidates and seats. It's given the books and nothing else |
| simulation/ | Hidden talent, clients, seasons and dice |
| figures/ | The sums behind the tiles, the charts and Jobs, why a job was lost, and the report with its advice |
| year.stet, rehearsal.stet | The year beside its untouched twin, and the years played to compare sizes |
| session.stet, app.stet, views/ | The page |

console/fairness.stet says what a wave is proved to be. Like console/model.tests and
views/expected.tests, it has to stay independent of the code that it checks.

The page uses Stet's look, icons, tabs, dialogs, floating panel, shortcuts and data table. Stet has no
part for charts, so those are drawn here. It leaves out extra/panes and extra/zoomable, since the
layout follows the window and the ring is meant to be seen whole. It leaves out avatar too, since
a person's color here means their standing. The lost jobs are a list of buttons, as on the floor, and
not a data table, since their order is fixed and each row only opens a story. Tips are drawn by
views/tips.stet and not by widgets/tooltips, which reads a tip's words only once and opens
none for a finger.
