// The picture of the floor. Each thread is an invitation, from a job to a freelancer.
import ../../figures/roster
import ../../market/freelancer { Freelancer }
import ../../market/invitation { Invitation, PersonId }
import ../../market/job { Job, JobId }
import ../../market/skill { Skill }
import ../../session
import ../marks
import ./layout { Point, Stand, polar, ring_radius }

// The bar outside a seat is this long for each recent hire, up to its limit.
const bar_per_hire = 3.0
const longest_bar = 54.0

pub view Ring(stands: [Stand], spotlit: JobId?, on.choose: JobId) {
  var pointed_at: PersonId? = none
  live seats = layout.seats(session.market)
  live inboxes = session.market.inboxes()
  live hires = roster.hires(session.market, roster.last_30_days(session.market))
  live waiting = stands.sum(it => session.market.jobs[it.id].count(:waiting))

  fn is_dimmed(job: JobId, person: PersonId) -> Bool {
    if @pointed_at is some(id) { id != person } else { (spotlit else job) != job }
  }

  <svg
    viewBox="-330 -305 660 595"
    role="group"
    aria-label="Open jobs, and the freelancers that they have invited"
    tabindex="0"
    on.keydown={marks.walk(event, ".seat")}
  >
    for skill in Skill.all { <Sector skill={skill}/> }
    for stand in stands {
      for it in session.market.jobs[stand.id].invitations key it.pick.person {
        if it.is_open() or it.status == :won or it.status == :unpaid {
          <Thread
            invited={it}
            from={stand.at}
            seat={@seats[it.person()]}
            is_dimmed={is_dimmed(stand.id, it.person())}
          />
        }
      }
    }
    <text class="count" y="2">"{@waiting}"</text>
    <text class="caption" y="20">"waiting for"</text>
    <text class="caption" y="34">"an answer"</text>
    for stand in stands {
      <JobMark
        job={session.market.jobs[stand.id]}
        at={stand.at}
        is_spotlit={spotlit == stand.id}
        on.click={on.choose(stand.id)}
      />
    }
    for id, person in session.market.people key id {
      <Seat
        id={id}
        person={person}
        angle={@seats[id]}
        inbox={@inboxes[id]}
        hires={@hires[id]}
        on.enter={@pointed_at = id}
        on.leave={@pointed_at = none}
      />
    }
  </svg>
}

view Sector(skill: Skill) {
  middle = layout.middle_of(skill)
  (from, to) = (
    polar(ring_radius, middle - layout.seating / 2.0),
    polar(ring_radius, middle + layout.seating / 2.0),
  )
  label = polar(ring_radius + longest_bar + 14.0, middle)

  <path class="sector" d="M {from.x} {from.y} A {ring_radius} {ring_radius} 0 0 1 {to.x} {to.y}"/>
  <text class="skill" x={label.x} y={label.y + 4.0}>{skill.label}</text>
}

view Thread(invited: Invitation, from: Point, seat: F64, is_dimmed: Bool) {
  (bend, to) = (layout.bend(seat), polar(ring_radius, seat))

  <path
    class="thread {invited.status.name}"
    class.dimmed={is_dimmed}
    d="M {from.x} {from.y} Q {bend.x} {bend.y} {to.x} {to.y}"
  />
}

// An open job's rim runs down as its client's patience does.
view JobMark(job: Job, at: Point, is_spotlit: Bool, on.click) {
  left = 100 * (job.brief.deadline - session.now) / (job.brief.deadline - job.brief.posted_at)

  <g
    class="job"
    role="presentation"
    class.spotlit={is_spotlit}
    transform="translate({at.x} {at.y})"
    data-tip="{job.brief.title} for {job.brief.client}"
    on.click={on.click()}
  >
    if job.is_open() {
      <circle class="open" r="10"/>
      <circle
        class="rim"
        r="10"
        pathLength="100"
        stroke-dasharray="{left} 100"
        transform="rotate(-90)"
      />
      <text y="3.5">"{job.count(:proposed)}"</text>
    } else if job.winner is none {
      <circle class="lost" r="10"/>
      <path d="M -3.5 -3.5 l 7 7 m 0 -7 l -7 7"/>
    } else {
      <circle class="filled" r="10"/>
      <path d="M -4.5 0 l 3 3.5 l 6 -7"/>
    }
  </g>
}

// A seat's halo grows with its inbox, and it's hollow while there's no room for another job.
view Seat(
  id: PersonId,
  person: Freelancer,
  angle: F64,
  inbox: Int,
  hires: Int,
  on.enter,
  on.leave,
) {
  standing = roster.standing(id, person, session.early_winners)
  words = describe(person, inbox, hires)

  <g
    class="seat {standing.name}"
    class.gone={not person.is_here()}
    class.full={not person.is_available()}
    transform="rotate({angle}) translate(0 {-ring_radius})"
    role="img"
    aria-label={words}
    data-tip={words}
    data-place={(10.0 * angle).to_int() else panic("an angle is finite")}
    tabindex="-1"
    on.pointerenter={on.enter()}
    on.pointerleave={on.leave()}
    on.focus={on.enter()}
    on.blur={on.leave()}
  >
    <rect class="reach" x="-5" y="-30" width="10" height="42"/>
    if inbox > 0 { <circle class="halo" r={4.0 + 2.0 * F64(inbox)}/> }
    if hires > 0 {
      <line y1="-11" y2={-11.0 - min(bar_per_hire * F64(hires), longest_bar)}/>
    }
    if person.is_here() {
      <circle class="dot" r="4"/>
    } else {
      <path d="M -2.5 -2.5 l 5 5 m 0 -5 l -5 5" transform="rotate({-angle})"/>
    }
  </g>
}

fn describe(person: Freelancer, inbox: Int, hires: Int) -> Text {
  (name, skills) = (person.profile.name, person.profile.skills.label())
  if person.departure is some(gone) { return "{name}, {skills}. {gone.reason.status}." }
  "{name}, {skills}. {inbox.with_noun("open invitation", "open invitations")}, "
    + "{person.jobs_in_hand} of {person.profile.capacity} slots in use, "
    + "{hires.with_noun("hire", "hires")} in 30 days."
}
