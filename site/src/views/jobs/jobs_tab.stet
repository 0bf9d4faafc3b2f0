// Which kinds of job the policy fails, and why.
import ../../session
import ./kinds_table { KindsTable }
import ./lost_list { LostList }

pub view JobsTab() {
  <div class="tab-intro">
    <p>
      "These are the jobs that closed "
      if not session.has_begun {
        "last December, before you took over."
      } else if session.is_over {
        "this year."
      } else {
        "so far this year."
      }
      " The last three counts are the lost jobs, by reason."
    </p>
  </div>
  <KindsTable/>
  <LostList key={session.attempt}/>
}
