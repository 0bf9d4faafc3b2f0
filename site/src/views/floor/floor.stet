// The market as it is right now.
import ../../figures/roster { Standing }
import ../../market/job { JobId }
import ../../session
import ./job_list { JobList }
import ./job_story { JobStory }
import ./layout
import ./ring { Ring }

pub view Floor() {
  var chosen: JobId? = none
  var pointed_at: JobId? = none
  live stands = layout.jobs_on_show(session.market)

  // A job can leave the floor while it's chosen, and then there's nothing to light up.
  live spotlit = @stands.first_where(it => it.id == (@chosen else @pointed_at))?.id

  fn choose(id: JobId) { (@chosen, @pointed_at) = (id, none) }

  fn close_story(id: JobId) {
    @chosen = none
    Window.focus(if @stands.any(it => it.id == id) { "job-{id}" } else { "jobs" })
  }

  <div class="floor">
    <figure class="stage dark">
      <Pressure/>
      <div class="picture">
        <Ring stands={@stands} spotlit={@spotlit} on.choose={choose(value)}/>
      </div>
      <Key/>
    </figure>
    <section id="jobs" class="jobs panel" aria-label="Jobs" tabindex="-1">
      if @chosen is some(id) {
        <JobStory job={session.market.jobs[id]} back="All jobs" on.close={close_story(id)}/>
      } else {
        if not session.has_begun { <Briefing/> }
        <JobList stands={@stands} on.choose={choose(value)} on.point={@pointed_at = value}/>
      }
    </section>
  </div>
}

view Briefing() {
  <div class="briefing">
    <h2>"You run this marketplace now"</h2>
    <p>
      "The old habit sends every job to the seven best-rated people who are free. "
      "The favorites are swamped, and newcomers wait until they give up."
    </p>
    <p>
      "Invite too few and the client leaves. Invite too many and proposals go unpaid. "
      <b>"Start the year, change the policy as you go, and try to meet all four goals."</b>
    </p>
  </div>
}

// The two sides of the problem: who is swamped, and who is left out.
view Pressure() {
  live inboxes = session.market.inboxes()
  live uninvited = roster.uninvited_newcomers(session.market)

  <div class="pressure">
    <p>
      <b class="early">"{session.early_winners.sum(id => @inboxes[id])} of {@inboxes.sum()}"</b>
      "open invitations are with the early winners"
    </p>
    <p>
      <b class="newcomer">"{@uninvited}"</b>
      if @uninvited == 1 { "newcomer has" } else { "newcomers have" }
      " had no invitation in 30 days"
    </p>
  </div>
}

view Key() {
  <figcaption>
    <ul class="key">
      <li class="waiting line dashed">"Waiting"</li>
      <li class="proposed line">"Proposal"</li>
      <li class="won line">"Hired"</li>
      <li class="unpaid line">"Unpaid"</li>
      for standing in Standing.all { <li class={standing.name}>{standing.label}</li> }
      <li class="known hollow">"Fully booked"</li>
    </ul>
    <p>
      "Jobs are inside, with their count of proposals. Bars are hires in the last 30 days, and × has left."
    </p>
  </figcaption>
}
