// The controls of the policy. A change applies from the next wave, even for jobs already open.
import ../console/policy { Policy }
import ../console/preset { Preset }
import ../console/ranking
import ../market/calendar
import ../session { adopt }

// The inbox slider's last stop stands for having no limit.
const no_limit = 7

pub view PolicyPanel() {
  <aside aria-label="Invitation policy">
    <fieldset disabled={session.is_over}>
      <legend>"Your policy"</legend>
      <div class="presets" role="group" aria-label="Presets">
        for it in Preset.all {
          <button
            class="small"
            aria-pressed={it.settings() == session.settings}
            on.click={adopt(it.settings())}
          >
            {it.label}
          </button>
        }
      </div>
      <HowMany/>
      <When/>
      <Who/>
    </fieldset>
  </aside>
}

view HowMany() {
  live now = session.settings

  <h2 class="eyebrow">"How many"</h2>
  <div class="segmented" role="group" aria-label="Size of a wave">
    <button
      aria-pressed={@now.sizing == :fixed}
      on.click={adopt(Policy { ..@now, sizing: :fixed })}
    >
      "Fixed number"
    </button>
    <button
      aria-pressed={@now.sizing == :learned}
      on.click={adopt(Policy { ..@now, sizing: :learned })}
    >
      "Console decides"
    </button>
  </div>
  match @now.sizing {
    :fixed => <Slider
      label="People in a wave"
      shown="{@now.wave_size}"
      hint="The same for every job, whoever is likely to answer."
      setting={@now.wave_size}
      least={1}
      most={policy.largest_wave}
      on.set={adopt(Policy { ..@now, wave_size: value })}
    />
    :learned => <Slider
      label="Proposals to aim for"
      shown={policy.proposals_text(@now.aim)}
      hint="A wave grows until past replies promise this many, up to {policy.largest_wave} people."
      setting={@now.aim}
      least={25}
      most={300}
      step={25}
      on.set={adopt(Policy { ..@now, aim: value })}
    />
  }
}

view When() {
  live now = session.settings

  <h2 class="eyebrow">"When"</h2>
  <Slider
    label="Waves, at most"
    shown="{@now.waves}"
    hint="Another goes out only if the job is still open."
    setting={@now.waves}
    least={1}
    most={4}
    on.set={adopt(Policy { ..@now, waves: value })}
  />
  <Slider
    label="Wait between waves"
    shown={calendar.span(@now.hours_between_waves)}
    hint="Clients read proposals daily, and leave after 2 to 4 days."
    setting={@now.hours_between_waves}
    least={6}
    most={48}
    step={calendar.step}
    is_idle={@now.waves == 1}
    on.set={adopt(Policy { ..@now, hours_between_waves: value })}
  />
}

view Who() {
  live now = session.settings

  <h2 class="eyebrow">"Who"</h2>
  <Slider
    label="Weight on replies"
    shown="{@now.reply_weight}%"
    hint="The other {100 - @now.reply_weight}% of a rank comes from reviews."
    setting={@now.reply_weight}
    least={0}
    most={100}
    step={10}
    on.set={adopt(Policy { ..@now, reply_weight: value })}
  />
  <Slider
    label="Seats for newcomers"
    shown="{@now.newcomer_share}%"
    hint="Kept for people with fewer than {ranking.reviews_to_be_known} reviews."
    setting={@now.newcomer_share}
    least={0}
    most={50}
    step={5}
    on.set={adopt(Policy { ..@now, newcomer_share: value })}
  />
  <Slider
    label="Inbox limit"
    shown={if @now.inbox_limit is some(limit) { "{limit}" } else { "None" }}
    hint="Skips anyone who has this many invitations open."
    setting={@now.inbox_limit else no_limit}
    least={1}
    most={no_limit}
    on.set={adopt(Policy { ..@now, inbox_limit: policy.InboxLimit.of(value) })}
  />
}

view Slider(
  label: Str,
  shown: Str,
  hint: Str,
  setting: Int,
  least: Int,
  most: Int,
  step: Int = 1,
  is_idle: Bool = false,
  on.set: Int,
) {
  <label class="slider" class.idle={is_idle}>
    <span class="name">{label} <b>{shown}</b></span>
    <input
      type="range"
      aria-label={label}
      aria-valuetext={shown}
      disabled={is_idle}
      min={least}
      max={most}
      step={step}
      value={setting}
      on.input={on.set(value)}
    />
    <small>{hint}</small>
  </label>
}
