// The market as it is right now.
import ../../figures/roster { Standing }
import ../../session
import ./layout
import ./ring { Ring }

pub view Floor() {
  live stands = layout.jobs_on_show(session.market)

  <div class="floor">
    <figure class="stage dark">
      <Pressure/>
      <div class="picture"><Ring stands={@stands} spotlit={none}/></div>
      <Key/>
    </figure>
  </div>
}

// The two sides of the problem: who is swamped, and who is left out.
view Pressure() {
  live inboxes = session.market.inboxes()

  <div class="pressure">
    <p>
      <b class="early">"{session.early_winners.sum(id => @inboxes[id])} of {@inboxes.sum()}"</b>
      "open invitations are with the early winners"
    </p>
    <p>
      <b class="newcomer">"{roster.uninvited_newcomers(session.market)}"</b>
      "newcomers have had no invitation in 30 days"
    </p>
  </div>
}

view Key() {
  <figcaption>
    <ul class="key">
      <li class="waiting line dashed">"Waiting"</li>
      <li class="proposed line">"Proposal"</li>
      <li class="won line">"Hired"</li>
      <li class="unpaid line">"Unpaid"</li>
      for standing in Standing.all { <li class={standing.name}>{standing.label}</li> }
      <li class="known hollow">"Fully booked"</li>
    </ul>
    <p>
      "Jobs are inside, with their count of proposals. Bars are hires in the last 30 days, and × has left."
    </p>
  </figcaption>
}
