// The date, the year's progress and the controls of the clock.
import icons { Icon }
import ../market/calendar
import ../session { Speed }
import ../simulation/season { season_of }
import ./marks
import ./start_over { StartOver }
import ./year_report { YearReport }

pub view TopBar(on.help) {
  <header class="top-bar">
    <hgroup>
      <h1>"Offers Waiting for an Answer"</h1>
      <p>"How many people should each job invite?"</p>
    </hgroup>
    <Timeline/>
    <Controls on.help={on.help()}/>
  </header>
}

view Timeline() {
  live season_now = season_of(calendar.month_of(session.now))

  <div class="timeline">
    <p>
      <strong class="date">
        if session.is_over { "Year's end" } else { {calendar.date(session.now)} }
      </strong>
      if not session.is_over {
        <span class="season">"{@season_now.label}. {@season_now.note}"</span>
      }
    </p>
    <ol aria-label="Seasons" tabindex="0" on.keydown={marks.walk(event, ".timeline li")}>
      for month in 0..calendar.months_a_year {
        passed = (session.now - month * calendar.month).clamp(0, calendar.month)
        <li
          class="season-{season_of(month).name}"
          data-tip={season_of(month).label}
          data-place={month}
          tabindex="-1"
        >
          <div class="track">
            <div style.width="{100.0 * F64(passed) / F64(calendar.month)}%"></div>
          </div>
          {calendar.short_month_name(month)}
        </li>
      }
    </ol>
  </div>
}

view Controls(on.help) {
  <div class="controls">
    if session.is_over { <YearReport/> } else { <PlayButton/> }
    <div class="segmented" role="group" aria-label="Speed">
      for speed in Speed.all {
        <button aria-pressed={speed == session.speed} on.click={session.set_speed(speed)}>
          {speed.label}
        </button>
      }
    </div>
    <button disabled={session.is_over} on.click={session.finish_month()}>
      <Icon name={icons.skip_forward}/>
      "Next month"
    </button>
    <StartOver/>
    <button
      class="ghost icon"
      aria-label="How it works"
      data-tip="How it works"
      on.click={on.help()}
    >
      <Icon name={icons.circle_question_mark}/>
    </button>
  </div>
}

view PlayButton() {
  <button class="primary play" on.click={session.toggle_play()}>
    if session.is_playing {
      <Icon name={icons.pause}/>
      "Pause"
    } else {
      <Icon name={icons.play}/>
      if session.has_begun { "Play" } else { "Start the year" }
    }
  </button>
}
