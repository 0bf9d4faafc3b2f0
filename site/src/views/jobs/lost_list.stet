// The period's latest lost jobs. Choosing one opens its story.
import widgets/dialog
import ../../figures/loss
import ../../market/calendar
import ../../market/job { JobId }
import ../../session
import ../floor/job_story { JobStory }

pub view LostList() {
  var chosen: JobId? = none
  live lost = loss.latest(session.market, session.period)

  // The clock may have pushed the job off the list while its story was open.
  fn close_story(id: JobId) {
    @chosen = none
    Window.focus(if @lost.any(it => it.id == id) { "lost-{id}" } else { "lost-jobs" })
  }

  <section id="lost-jobs" class="lost panel" aria-labelledby="lost-title" tabindex="-1">
    <h2 id="lost-title" class="eyebrow">"Latest lost jobs"</h2>
    if @lost.is_empty() { <p class="muted">"No job has been lost in this period."</p> }
    <ul>
      for it in @lost {
        <li>
          <button class="plain lost-row" id="lost-{it.id}" on.click={@chosen = it.id}>
            <b>{session.market.jobs[it.id].brief.title}</b>
            <span class="muted">{calendar.date(it.at)}</span>
            <span>{it.reason.label}</span>
          </button>
        </li>
      }
    </ul>
  </section>
  if @chosen is some(id) {
    <dialog.Dialog class="lost-story" aria-label="A lost job's story" on.close={close_story(id)}>
      <JobStory job={session.market.jobs[id]} back="Lost jobs" on.close={close_story(id)}/>
    </dialog.Dialog>
  }
}
