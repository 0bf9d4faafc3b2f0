# Offers Waiting for an Answer

You run a simulated freelance marketplace for a year, and decide how many people each job invites.
Invite too few and the client leaves. Invite too many and proposals go unpaid until freelancers
quit. Meanwhile the favorites are swamped, and newcomers never get a chance.

    stet run --watch    # serves it at http://127.0.0.1:8080, and needs Node 22.15 or later
    stet release        # writes the site to site/dist

It's a web page with no server, written in Stet. Stet's pages are experimental, and this one has
been tried only in Chromium. SPEC.md is its brief.

## Using it

Press **Start the year**, change the policy as the months pass, and try to meet all four goals. A
copy of the market keeps the old habit, with the same jobs, people and luck, so you can always see
what your changes did. P plays or pauses, N goes to the next month, and ? explains the model.

- **Floor** draws each invitation as a thread from a job to a freelancer. Choose a job to see whom
  each wave invited, what the console expected, and what came of it.
- **Months** charts jobs filled, unpaid effort, the early winners' share and departures.
- **Freelancers** shows who gets the work, and can reveal the talent that the console can't see.
- **How many is enough?** plays the whole year at twelve sizes of wave, under your policy.

The year is saved in the browser. If two tabs are open, a reload brings back the one that moved last.

## The rules, and what's proved

`stet prove` shows that these hold for every market and policy.

- **Invitations go only to people with the required skills and free capacity.** Anyone who holds an
  open invitation still has room for the job, and nobody works on more jobs than their capacity.
- **A job is awarded once, and its other invitations close at that moment.** It goes to someone who
  sent a proposal, and after that its winner and its invitations never change.
- **Rankings use only observed replies and reviews.** Two people with the same replies and reviews
  get the same score, and candidates are listed in order of score. With the same history, the
  console sends the same invitations whatever anybody's hidden talent is.
- The console never plans a wave of more than twelve, and nobody is invited to the same job twice.

The compiler also refuses any use of `reveal_talent` outside the one chart that shows talent.

## What's only tested

- The formulas for a rating and a reply chance, and that the right replies and reviews reach them.
- That a wave is the size that the policy asks for, takes people from the top of the list and is
  sent on time. Likewise the inbox limit, and the share and order of newcomers' seats.
- That the simulation behaves as the brief says: small waves lose clients, and large ones waste
  proposals and drive people away.
- The figures, charts and lists. Page tests read them back, and compare them with sums that are
  worked out separately from the market's history.
- Saving and replaying a year, the controls, and the fit on a phone.
- That all four goals can be met in market 1. Another market may be harder, or out of reach.

The freelancers' and clients' behavior is made up, and isn't fitted to any real marketplace.

## Where the brief was silent

- Capacity counts jobs in hand, and not invitations. When someone's last slot is taken, their other
  invitations close, and any proposals among them count as unpaid.
- A newcomer has fewer than three reviews. Reserved seats go to whichever has waited longest for an
  invitation, and the same wait breaks a tie in rank. If no newcomer is free, the seat goes by rank.
- An invitation lapses after two days, which counts against its holder's reply chance. One that
  closes sooner, because the job did, doesn't.
- The early winners are the ten who won most in the two months before January.
- A job counts in the month in which it closes. Every month has 30 days.

## The code

Everything is in site/src/, and only session.stet, app.stet and views/ have vars or views.

| Where | What |
|-|-|
| market/ | The books: jobs, invitations and observed records, with the rules as claims on their types |
| console/ | The policy, the ranking and the waves. It's given the books and nothing else |
| simulation/ | Hidden talent, clients, seasons and dice |
| figures/ | The sums behind the scoreboard, the charts and the report |
| year.stet, rehearsal.stet | The year beside its untouched twin, and the years played to compare sizes |
| session.stet, app.stet, views/ | The page |

The page uses Stet's look, icons, tabs, dialogs, tooltips, shortcuts and data table. Stet has no
part for charts, so those are drawn here. It leaves out extra/panes and extra/zoomable, since the
layout follows the window and the ring is meant to be seen whole. It leaves out avatar too, since
a person's color here means their standing.

To check a change, run `stet prove --thorough` and then `stet test --thorough --scripts`.
