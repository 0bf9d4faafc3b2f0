// How the console and the simulation work, for whoever wants to check them.
import widgets/dialog
import ../console/policy { Switch }
import ../console/ranking
import ../figures/loss { Loss }
import ../market/record

pub view Help(children: view(), on.close) {
  <dialog.Dialog class="help" aria-label="How it works" on.close={on.close()}>
    <header>
      <h2>"How it works"</h2>
      <button class="small" on.click={on.close()}>"Close"</button>
    </header>
    <h3>"What the console does"</h3>
    <p>
      "It ranks the people who could take a job by their reviews and by their last "
      "{record.replies_kept} replies, and invites from the top. If you let it decide, it adds up "
      "each person's chance of proposing and stops at your aim, so a job whose best people are slow "
      "to answer gets a larger wave. A newcomer's seat goes to whoever has fewer than "
      "{ranking.reviews_to_be_known} reviews and has waited longest for an invitation."
    </p>
    <p>
      "The figure for proposals expected assumes that everyone has time to answer. A job often "
      "closes sooner, so fewer arrive, but nobody is marked down for a quick client."
    </p>
    <h3>"Fitting the invitations to the job"</h3>
    <ul>
      <li><b>"Rush jobs"</b> " scales every wave of a job whose client allows two days in all."</li>
      <li>
        <b>"Long proposals"</b> " scales every wave of a job whose proposal takes three hours."
      </li>
      <li>
        <b>{Switch.skips_wait.label}</b>
        " sends a job's next wave at once if none of its invitations is open. A standing proposal is "
        "open. The early wave counts toward “Waves, at most”, and the next wait runs from it."
      </li>
      <li>
        <b>{Switch.two_skills_ignore_limit.label}</b>
        " lets them invite people whose inboxes are full. Their invitations still fill inboxes as "
        "other jobs see them."
      </li>
    </ul>
    <p>
      "The percentages scale the fixed number or the aim, and multiply when both apply. The result "
      "is rounded once, to hundredths of a proposal or to whole people, and a wave has from 1 to "
      "{policy.largest_wave}. The first switch needs more than one wave, and the second an inbox limit."
    </p>
    <h3>"When too few people are free"</h3>
    <p>
      <b>{Switch.tops_up.label}</b>
      " lets a wave that runs out of free people go past the inbox limit until it's full. Whoever "
      "holds the fewest open invitations comes first, and rank breaks a tie. A job's story marks "
      "each as an extra seat, which is never a newcomer's reserved seat. People who are fully booked "
      "are still left out, so a wave can still be short. The switch needs an inbox limit."
    </p>
    <h3>"What it never does"</h3>
    <ul>
      <li>"Invite somebody who lacks a required skill, or who is fully booked."</li>
      <li>"Award a job twice, or leave its other invitations open."</li>
      <li>"Look at anybody's hidden talent."</li>
    </ul>
    <h3>"What the simulated people do"</h3>
    <p>
      "Freelancers answer more slowly as their inboxes fill, and an invitation lapses after two "
      "days. They leave after a long run of unpaid proposals, or after months with no invitation. "
      "Clients read proposals once a day, favor good reviews, and get less choosy as their deadline "
      "nears. All of this is made up, and isn't fitted to any real marketplace."
    </p>
    <h3>"Why a job is lost"</h3>
    <p>"Each lost job has the first of these reasons that fits."</p>
    <ul>
      for reason in Loss.all { <li><b>"{reason.label}."</b> " {reason.meaning}"</li> }
    </ul>
    <h3>"Keys"</h3>
    children()
    <p>
      "Tab to a chart, the ring or the seasons, and the left and right arrows show each mark's tip. "
      "On a touch screen, tap the mark."
    </p>
  </dialog.Dialog>
}
