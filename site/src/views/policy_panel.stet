// The controls of the policy. A change applies from the next wave, even for jobs already open.
import icons { Icon }
import widgets/dialog
import ../console/policy { Policy, Switch }
import ../console/preset { Preset }
import ../console/ranking
import ../console/stops { Stops }
import ../market/calendar
import ../session { adopt }
import ./range_input { RangeInput }

// The inbox slider has one stop past the loosest limit, which stands for having none.
const no_limit = policy.inbox_limits.most + policy.inbox_limits.step

// On a narrow screen there's no room beside the market, so the controls open in a sheet.
pub view PolicyPanel() {
  var is_open = false

  <aside aria-label="Invitation policy"><Settings/></aside>
  <button class="opener primary" on.click={@is_open = true}>
    <Icon name={icons.sliders_horizontal}/>
    "Policy"
  </button>
  if @is_open {
    <dialog.Sheet
      side={:bottom}
      class="sheet"
      aria-label="Invitation policy"
      on.close={@is_open = false}
    >
      <button class="done small" on.click={@is_open = false}>"Done"</button>
      <Settings/>
    </dialog.Sheet>
  }
}

view Settings() {
  <fieldset disabled={session.is_over}>
    <legend>"Your policy"</legend>
    <div class="presets" role="group" aria-label="Presets">
      for it in Preset.all {
        <button
          class="small"
          aria-pressed={it.settings() == session.settings}
          on.click={adopt(it.settings())}
        >
          {it.label}
        </button>
      }
    </div>
    <HowMany/>
    <When/>
    <Who/>
  </fieldset>
}

view HowMany() {
  live current = session.settings

  <h2 class="eyebrow">"How many"</h2>
  <div class="segmented" role="group" aria-label="Size of a wave">
    <button
      aria-pressed={@current.sizing == :fixed}
      on.click={adopt(Policy { ..@current, sizing: :fixed })}
    >
      "Fixed number"
    </button>
    <button
      aria-pressed={@current.sizing == :learned}
      on.click={adopt(Policy { ..@current, sizing: :learned })}
    >
      "Console decides"
    </button>
  </div>
  match @current.sizing {
    :fixed => <Slider
      label="People in a wave"
      shown="{@current.wave_size}"
      hint="The same for every job that isn't scaled below."
      setting={@current.wave_size}
      stops={policy.wave_sizes}
      on.set={adopt(Policy { ..@current, wave_size: value })}
    />
    :learned => <Slider
      label="Proposals to aim for"
      shown={policy.proposals_text(@current.aim)}
      hint="A wave grows until this many are expected, up to {policy.largest_wave} people. That assumes that everyone has time to answer."
      setting={@current.aim}
      stops={policy.aims}
      on.set={adopt(Policy { ..@current, aim: value })}
    />
  }
  <Slider
    label="Rush jobs"
    shown="{@current.rush_scale}%"
    hint="Scales each wave if the client allows two days."
    setting={@current.rush_scale}
    stops={policy.rush_scales}
    on.set={adopt(Policy { ..@current, rush_scale: value })}
  />
  <Slider
    label="Long proposals"
    shown="{@current.long_scale}%"
    hint="Scales each wave if a proposal takes three hours."
    setting={@current.long_scale}
    stops={policy.long_scales}
    on.set={adopt(Policy { ..@current, long_scale: value })}
  />
}

view When() {
  live current = session.settings

  <h2 class="eyebrow">"When"</h2>
  <Slider
    label="Waves, at most"
    shown="{@current.waves}"
    hint="Another goes out only if the job is still open."
    setting={@current.waves}
    stops={policy.wave_counts}
    on.set={adopt(Policy { ..@current, waves: value })}
  />
  <Slider
    label="Wait between waves"
    shown={calendar.span(@current.hours_between_waves)}
    hint="Clients look daily, and leave after 2 to 4 days."
    setting={@current.hours_between_waves}
    stops={policy.gaps}
    is_idle={not @current.has_waits()}
    on.set={adopt(Policy { ..@current, hours_between_waves: value })}
  />
  <Toggle
    switch={:skips_wait}
    hint="Sends the next at once if no invitation is open."
    on.set={adopt(Policy { ..@current, skips_wait: value })}
  />
}

view Who() {
  live current = session.settings

  <h2 class="eyebrow">"Who"</h2>
  <Slider
    label="Weight on replies"
    shown="{@current.reply_weight}%"
    hint="The other {100 - @current.reply_weight}% of a rank comes from reviews."
    setting={@current.reply_weight}
    stops={policy.reply_weights}
    on.set={adopt(Policy { ..@current, reply_weight: value })}
  />
  <Slider
    label="Seats for newcomers"
    shown="{@current.newcomer_share}%"
    hint="Kept for people with fewer than {ranking.reviews_to_be_known} reviews."
    setting={@current.newcomer_share}
    stops={policy.newcomer_shares}
    on.set={adopt(Policy { ..@current, newcomer_share: value })}
  />
  <Slider
    label="Inbox limit"
    shown={if @current.inbox_limit is some(limit) { "{limit}" } else { "None" }}
    hint="Skips anyone who has this many invitations open."
    setting={@current.inbox_limit else no_limit}
    stops={Stops { ..policy.inbox_limits, most: no_limit }}
    on.set={adopt(Policy { ..@current, inbox_limit: if value == no_limit { none } else { value } })}
  />
  <Toggle
    switch={:two_skills_ignore_limit}
    hint="Their invitations still count for other jobs."
    on.set={adopt(Policy { ..@current, two_skills_ignore_limit: value })}
  />
  <Toggle
    switch={:tops_up}
    hint="Goes past the limit if too few people are free."
    on.set={adopt(Policy { ..@current, tops_up: value })}
  />
}

view Slider(
  label: Str,
  shown: Str,
  hint: Str,
  setting: Int,
  stops: Stops,
  is_idle: Bool = false,
  on.set: Int,
) {
  <label class="slider" class.idle={is_idle}>
    <span class="name">{label} <b>{shown}</b></span>
    <RangeInput
      setting={setting}
      stops={stops}
      aria-label={label}
      aria-valuetext={shown}
      disabled={is_idle}
      on.set={on.set(value)}
    />
    <small>{hint}</small>
  </label>
}

view Toggle(switch: Switch, hint: Str, on.set: Bool) {
  live is_idle = session.settings.is_idle(switch)

  <label class="switch" class.idle={@is_idle}>
    <span class="name">{switch.label}</span>
    <input
      type="checkbox"
      role="switch"
      aria-label={switch.label}
      disabled={@is_idle}
      checked={session.settings.is_on(switch)}
      on.change={on.set(checked)}
    />
    <small>{hint}</small>
  </label>
}
