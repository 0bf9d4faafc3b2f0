# Offers Waiting for an Answer

You run a simulated freelance marketplace for a year, and decide how many people each job invites.
Invite too few and the client leaves. Invite too many and proposals go unpaid until freelancers
quit. Meanwhile the favorites are swamped, and newcomers never get a chance.

    stet run --watch    # serves it at http://127.0.0.1:8080, and needs Node 22.15 or later
    stet release        # writes the site to site/dist

It's a web page with no server, written in Stet. Stet's pages are experimental, and this one has
been tried only in Chromium. SPEC.md is its brief.

## Using it

Press **Start the year**, change the policy as the months pass, and try to meet all four goals. A
copy of the market keeps the old habit, with the same jobs, people and luck, so you can always see
what your changes did. P plays or pauses, N goes to the next month, and ? explains the model.
In a chart, the ring or the bar of seasons, the left and right arrows show each mark's tip.
Until the year starts, the four tiles show last December. The goal for departures is always for the
whole year, and that tile says which period each of its numbers is for. It judges the count so far.

- **Floor** draws each invitation as a thread from a job to a freelancer. Choose a job to see whom
  each wave invited, what the console expected, and what came of it.
- **Months** charts jobs filled, unpaid effort, the early winners' share and departures. A month
  that's under way has hollow dots, and its tips begin with words such as "April so far".
- **Jobs** shows which kinds of job are lost, and why. Choose a lost job to see its story.
- **Freelancers** shows who gets the work, and can reveal the talent that the console can't see. Its
  table, charts and sentences leave out anyone who left before the tiles' period began. The Floor
  keeps their seats.
- **How many is enough?** plays the whole year at twelve sizes of wave, under your policy. Beside
  the total of departures, it draws those who were worn out and those who gave up waiting. The two
  always add up to the total, and the tips for departures give all three, here and in Months.

An open tip keeps up with the page, and stays open through P and N. It closes if its mark goes or a
dialog opens, and on Escape, Tab, a click or a scroll. If marks move under a resting pointer, the tip
is for whichever comes under it, and if none does, it follows its own. On a touch screen, a tap on
a column, a bar, a dot, a seat, a season or a tile's heading opens its tip, which stays until you
tap something else or scroll. A tap on the tip goes to whatever it covers. Buttons and the ring's
jobs act on the first tap, and open no tip.

The policy changes only when you set a control, and never by scrolling. A finger sets a slider by a
tap, once it's lifted, or by a drag that begins sideways. A swipe that begins up or down sets
nothing, wherever it goes next, and nor does a touch that stops the page from gliding.

Four settings fit the invitations to the job. Like the rest of the policy, they apply to jobs that
are already open. The old habit, the presets and older saves have 100%, 100% and both switches off,
and then every year plays as it would without them.

| Setting | What it does |
|-|-|
| Rush jobs, 100% to 300% | Scales every wave of a job whose client allows two days in all |
| Long proposals, 25% to 100% | Scales every wave of a job whose proposal takes three hours |
| Skip the wait when nobody's left | A job's next wave is due at once if none of its invitations is open, and a standing proposal is open. The early wave counts toward "Waves, at most", and the next wait runs from it |
| Two-skill jobs ignore the inbox limit | Their invitations still fill inboxes as other jobs see them |

The percentages scale whichever of the fixed number and the aim is in use, and multiply when both
apply. The result is rounded once, halves up: to whole people, kept within 1 to 12, or to hundredths
of a proposal, which may pass the slider's ends. The first switch is disabled with one wave, and the
second with no inbox limit. A disabled switch keeps its position, and "Your changes" leaves it out.

**Top up short waves** is a third switch. When a wave runs out of free people before it's full, it
goes on to those whom only the inbox limit kept out. They still need the job's skills and room for
it, and must be in the market and not yet invited to it.

- These are extra seats. Whoever holds the fewest open invitations comes first, and the usual
  ranking breaks a tie. Nobody gets one while a free person is left out of that wave.
- An extra seat never goes to somebody who is fully booked.
- The wave stops growing when it's full, as any wave does, and is short if it still isn't. One that's
  due with nobody free goes out with extra seats alone. A short wave that has gone out isn't filled
  afterward.
- An extra seat is never a newcomer's reserved seat, but it counts among all the seats so far. In
  every other way it's an ordinary invitation.
- The switch applies to jobs that are already open, from their next wave. It's off in the old habit,
  the presets and older saves, and then every year plays as it would without it. With no inbox limit
  it's disabled, and does nothing.

Jobs covers the jobs that closed in the tiles' period: all of them, and then by days allowed,
proposal hours and skills needed. Each of those groups adds up to all jobs. A rate with nothing to
divide by is a dash, and a row that misses the goal for jobs filled is marked. Below are the period's
twenty latest lost jobs, where the newer job breaks a tie. A lost job has the first of these reasons
that fits:

1. **Too few people free:** nobody was invited, or a wave went out short for lack of people. A wave
   of twelve is never short, and a later wave that never went out doesn't count.
2. **No proposal:** nobody ever sent one.
3. **None chosen:** any other.

A job's story gives the days allowed and any such reason. Each wave gives the number or aim that it
was sized for, says if it went out early or short, and marks each extra seat. No later change of
policy alters any of that.

For each missed goal, the year's report names the first two of these moves that the controls still
allow, from the policy in force at the year's end. If none is left, it says only that those three
are at their ends. It keeps its moves even where two goals pull opposite ways.

| Missed goal | Moves |
|-|-|
| Jobs filled | More waves, larger waves, a looser inbox limit |
| Unpaid effort, or departures where more were worn out than gave up waiting | Smaller waves, a longer wait between waves, fewer waves |
| Early winners' share, or any other departures | A tighter inbox limit, more seats for newcomers, larger waves |

A wave's size is whichever of the fixed number and the aim is in use. The wait can't be changed when
there's one wave, and no inbox limit is the loosest.

The year is saved in the browser, and every tab shows that same year. A move in one tab stops the
clock in the others. If two tabs save within a few milliseconds, the later save wins.

## Known limits

- "Your changes" keeps only the last change of each day.
- A move in one window can be lost while another plays at 4× or 16×, so pause first.
- A tab left open from an older version can show other figures until it's reloaded.
- On a short screen the report opens scrolled to its buttons.

## The rules, and what's proved

`stet prove` shows that these hold for every market and policy. The first three are the brief's.
"The books" are the market's record of its people, jobs, invitations and reviews. Somebody is "free"
for a job if they could take it, aren't yet invited to it, and are under any inbox limit that applies.

- **Invitations go only to people with the required skills and free capacity.** Anyone who holds an
  open invitation still has room for the job, and nobody works on more jobs than their capacity.
  Nothing changes a person's skills or capacity, or what a job needs.
- **A job is awarded once, and its other invitations close at that moment.** It goes to someone who
  sent a proposal, and its winner and invitations never change again. If it takes the winner's last
  slot, their invitations to other jobs close too. Nobody else's do.
- **Rankings use only observed replies and reviews.** Two people with the same replies and reviews
  get the same score. Two markets whose books read the same send the same invitations under the same
  policy, whatever anybody's hidden talent is.
- **The lead's market runs on her policy,** and its twin on the old habit.
- **A wave goes out when it's due, and not before.** It waits only if nobody is left to invite once
  the other jobs have had their waves. None goes out beyond "Waves, at most", even if the wait is
  skipped.
- **A wave is the size that the policy asks for that job,** scaled and rounded as above. It's short
  only if it runs out of free people, or with top-ups on, of all who could take the job. It never
  has more than twelve people, and nobody is invited to the same job twice.
- **An extra seat is a last resort.** There's none unless the switch is on, there's an inbox limit,
  the wave isn't yet full, and every free person is already in it. Everyone who is invited without
  being free has an extra seat, and nobody else does.
- **What's recorded of a wave is true, and never changes:** what it was sized for, whether it went
  out early or short, and who has which kind of seat.
- **Nobody is passed over.** A seat by rank goes to the free person with the highest score, and the
  longer wait breaks a tie. A reserved seat goes to the free newcomer who has waited longest. An
  extra seat goes to whoever holds the fewest open invitations, and then by rank.
- **Newcomers get their turn, if one of them is free.** At a share of 20%, every fifth invitation is
  their turn, counting across all jobs and all kinds of seat. No other seat is reserved. A missed turn
  isn't made up, so they can get fewer reserved seats than their share.
- **An invitation with no answer lapses after exactly two days.** A lapse goes on its holder's record,
  and never raises their reply chance. An invitation that closes sooner doesn't count against them.
- **A rating counts the reviews of that person's own jobs, each once.** A review depends on luck and
  the worker's talent, and on nobody else's. More stars from as many reviews, or more proposals from
  as many replies, never lower a score.
- **Each lost job has exactly one reason,** the first that fits its books. No other job has one, and
  it never changes.
- **Each group of rows in Jobs adds up to all jobs,** in jobs closed and filled, unpaid hours and each
  reason. In every row, the jobs filled and lost add up to those closed, and the row for all jobs
  has the tiles' counts. The list has the twenty latest lost jobs in order, or as many as there are.
- **The counts behind the four goals match the books:** jobs closed and filled, early winners' hires,
  unpaid hours, and departures for each reason. In a tip, the two reasons add up to the total. Nothing
  is counted in two months.
- **Freelancers marks as many people as gone as the tile says left,** and lists as many others as
  are still here, for any period that reaches to the present. It's only tested that the tab is given
  the tiles' period, that this reaches so far, and that its hires and unpaid hours add up to theirs.
- **The early winners are all different people,** and nobody who was left off had won more.
- **The report advises only moves that the policy's ranges allow.** Of a goal's three moves, it picks
  the first two that are allowed, or as many as there are.

The limits in package.stet make the compiler refuse the ways around these. Only one chart may call
`reveal_talent`, and nothing else outside simulation/ may call the crowd, the clients or the dice.
Only the console may invite, and only the simulation may change the books in any other way. Only
session.stet may set the year's policy, and only the policy panel and the rehearsal tab may ask it
to adopt one.

Where the proofs stop:

- The counts and the reasons for loss take the books as they find them. It's only tested that a lost
  job's proposals are booked as unpaid, that a client leaves at the deadline, and that a freelancer's
  reason for leaving is the right one. So is the period that a tile or a row covers.
- When several jobs want the same people, the oldest job picks first. That order is only tested.
- Talent does reach the books, through reviews and through whom clients hire. What's proved is that
  the console sees nothing but the books. A rehearsal plays the real people too, but it's the lead
  who acts on it.
- The rules on ranks use the console's own score and reply chance, whose formulas are only tested.
- The proofs take a policy's ranges as given, such as a wave size from 1 to 12. Those are checked at
  run time, when a control sets one or a save is read. So are a job's two to four days and one to
  three hours, when it's posted.
- They say nothing of a step that panics. Indexes and sums that aren't proved safe are checked at
  run time too.
- No proof says what the page draws, or that a control sets the policy that it shows.

## What's only tested

- The formulas for a score, a rating and a reply chance, and that the newcomers' turns add up to
  their share. The console is compared with a slow one in console/model.tests, on random markets
  and policies.
- That what a simulated person does about an invitation is the reply that's recorded, and that over
  many jobs their reviews come to what their talent deserves.
- What the help says of the simulated people, and what each season changes.
- That the simulation behaves as the brief says: small waves lose clients, and large ones waste
  proposals and wear people out.
- That the twin meets the same jobs and people, that a rehearsal comes out as the real year does,
  and that the early winners are chosen on January 1.
- That whole years play as they did before the four settings for the job and top-ups, when those are
  off. A year under each preset, and three more under inbox limits, are compared with checksums from
  then, and two older saves are opened.
- The rates, charts and lists. Page tests read them back, and compare them with sums that are
  worked out separately from the market's history, or with the owner's own figures.
- Which row of its group a job is in, which rows are marked, and the words of a job's story.
- Which three moves go with each goal, that they're picked for the year's last policy, the words of
  the advice, and that the sliders end where the policy's ranges do.
- The lines for the two reasons for leaving, and which month is drawn as unfinished.
- Saving and replaying a year, keeping two tabs in step, the controls, and the fit on a phone.
- That no swipe both scrolls and changes the policy. Touch is Chromium's emulation, and not a real
  phone. A test's page never glides, so no test covers the touch that stops one.
- That an open tip stays open and says what its mark does, however it was opened, and that a tap
  opens each kind wholly on a phone's screen.
- That the keyboard reaches each tip, and that jobs on the floor never overlap.
- That all four goals can be met in market 1.

The freelancers' and clients' behavior is made up, and isn't fitted to any real marketplace.

## Where the brief was silent

- Capacity counts jobs in hand, and not invitations. When someone's last slot is taken, their other
  invitations close, and any proposals among them count as unpaid.
- A newcomer has fewer than three reviews. Reserved seats go to whichever has waited longest for an
  invitation, and the same wait breaks a tie in rank. If no newcomer is free, the seat goes by rank.
  A newcomer who never proposes keeps their turn at reserved seats.
- An invitation lapses after two days, which counts against its holder's reply chance. One that
  closes sooner, because the job did, doesn't. An answer at exactly 48 hours is in time.
- "Proposals expected" assumes that everyone has time to answer, so that nobody is marked down for a
  quick client. Jobs often close sooner, so fewer arrive. A job's story, the hint under the aim and
  the help each say so.
- A wave is early only if it goes out before the wait then in force is over.
- Jobs marks the rows that miss the goal in last December too. A row with no closed job is never marked.
- The early winners are the ten who won most in the two months before January.
- A job counts in the month in which it closes. Every month has 30 days.
- The goals are the same in every market, even where no fixed policy meets them.
- A rehearsal plays this market's real year, so it gives away the result.
- A save holds only the lead's moves, so it replays under the simulation of the day.
- Talent may affect anything that simulated people do, so long as the console sees only the books.

## The code

Everything is in site/src/, and only session.stet, app.stet and views/ have vars or views.

| Where | What |
|-|-|
| market/ | The books: jobs, invitations and observed records, with the rules as claims on their types |
| console/ | The policy, the ranking and the waves. It's given the books and nothing else. fairness.stet says what a wave is proved to be |
| simulation/ | Hidden talent, clients, seasons and dice |
| figures/ | The sums behind the scoreboard, the charts and Jobs, why a job was lost, and the report with its advice |
| year.stet, rehearsal.stet | The year beside its untouched twin, and the years played to compare sizes |
| session.stet, app.stet, views/ | The page |

The page uses Stet's look, icons, tabs, dialogs, floating panel, shortcuts and data table. Stet has no
part for charts, so those are drawn here. It leaves out extra/panes and extra/zoomable, since the
layout follows the window and the ring is meant to be seen whole. It leaves out avatar too, since
a person's color here means their standing. The lost jobs are a list of buttons, as on the floor, and
not a data table, since their order is fixed and each row only opens a story. Tips are drawn by
views/tips.stet and not by widgets/tooltips, which reads a tip's words only once and opens
none for a finger.

To check a change, run `stet prove --thorough` and then `stet test --thorough --scripts`.
