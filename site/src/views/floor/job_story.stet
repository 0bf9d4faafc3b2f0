// One job in full: whom each wave invited, what the console expected, and what came of it.
import icons { Icon }
import ../../console/policy
import ../../figures/loss
import ../../figures/tally
import ../../market/calendar
import ../../market/invitation { Invitation }
import ../../market/job { Job }
import ../../session
import ./job_list { Outcome }

// `back` names the list that closing the story returns to.
pub view JobStory(job: Job, back: Str, on.close) {
  <article class="story">
    <button class="ghost small" autofocus on.click={on.close()}>
      <Icon name={icons.arrow_left}/>
      {back}
    </button>
    <header>
      <h2>{job.brief.title}</h2>
      <Outcome job={job}/>
    </header>
    if loss.of(job) is some(reason) {
      <p class="facts reason"><b>"{reason.label}."</b> " {reason.meaning}"</p>
    }
    <p class="facts">
      "{job.brief.client} needs {job.brief.skills.label()}, and allows {job.brief.days_allowed()} days. "
      "A proposal takes {job.brief.proposal_hours} h"
      if job.count(:unpaid) > 0 { ", and {tally.unpaid_hours(job)} h went unpaid." } else { "." }
      if job.review is some(stars) { " The work got {stars.with_noun("star", "stars")}." }
    </p>
    if job.invitations.is_empty() {
      <p class="facts">"Nobody with the skills has been free to invite."</p>
    } else {
      <p class="facts">
        "The figure for proposals expected assumes that everyone has time to answer."
      </p>
    }
    for number in 1..=job.waves_sent() { <Wave number={number} invited={job.wave(number)}/> }
  </article>
}

view Wave(number: Int, invited: [Invitation]) {
  first = invited.first() else return
  expected = policy.proposals_text(invited.sum(it => it.pick.chance))

  <h3>
    "Wave {number}, {calendar.date(first.sent_at)}"
    <small>"{invited.size} invited, proposals expected: {expected}"</small>
  </h3>
  <p class="facts sizing">
    "Sized for {policy.target_text(first.wave.target)}."
    if first.wave.is_early { " " <b>"Went out early."</b> }
    if first.wave.is_short { " " <b>"Went out short."</b> }
  </p>
  <ul>
    for it in invited key it.pick.person {
      <li>
        <span
          class="invitation-chip {it.status.name}"
          class.reserved={it.pick.seat == :reserved}
        ></span>
        <span class="who">
          <b>{session.market.people[it.person()].profile.name}</b>
          <small>
            if it.pick.seat == :reserved { "Newcomer, " }
            if it.pick.seat == :extra { "Extra seat, " }
            "{it.pick.chance}% likely to propose"
          </small>
        </span>
        <span class="result">{it.status.label}</span>
      </li>
    }
  </ul>
}
