// The jobs on the floor, each with a chip for every invitation.
import ../../market/calendar
import ../../market/job { Job, JobId }
import ../../session
import ./layout { Stand }

pub view JobList(stands: [Stand], on.choose: JobId, on.point: JobId?) {
  <header>
    <h2 class="eyebrow">"Latest jobs"</h2>
    <small><span class="invitation-chip declined"></span>"No proposal"</small>
    <small><span class="invitation-chip waiting reserved"></span>"Newcomer's seat"</small>
  </header>
  if stands.is_empty() { <p class="muted">"No job is open just now."</p> }
  <ul on.pointerleave={on.point(none)}>
    for stand in stands {
      job = session.market.jobs[stand.id]
      <li on.pointerenter={on.point(stand.id)}>
        <button class="plain job-row" id="job-{stand.id}" on.click={on.choose(stand.id)}>
          <span class="title"><b>{job.brief.title}</b> " {job.brief.skills.label()}"</span>
          <Outcome job={job}/>
          <Chips job={job}/>
        </button>
      </li>
    }
  </ul>
}

pub view Outcome(job: Job) {
  if job.winner is some(winner) {
    <span class="outcome success">"Hired {session.market.people[winner].profile.name}"</span>
  } else if job.is_open() {
    left = job.brief.deadline - session.now
    <span class="outcome muted">
      if left > 0 { "{calendar.span(left)} left" } else { "Last call" }
    </span>
  } else {
    <span class="outcome danger">"Client left"</span>
  }
}

view Chips(job: Job) {
  <span class="chips" role="img" aria-label="{job.invitations.size} invited">
    if job.invitations.is_empty() { <small>"Nobody could be invited"</small> }
    for wave in 1..=job.waves_sent() {
      <span class="wave">
        for it in job.wave(wave) key it.pick.person {
          <span
            class="invitation-chip {it.status.name}"
            class.reserved={it.pick.seat == :reserved}
          ></span>
        }
      </span>
    }
  </span>
}
