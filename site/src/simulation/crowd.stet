// The freelancers as they really are. The console never sees this, only what they do.
import ../market/calendar { Hour }
import ../market/freelancer { Freelancer, Profile, Reason }
import ../market/invitation { Invitation, PersonId, Reply }
import ../market/job { JobId, Stars }
import ../market/skill { Skill, Skills }
import ./dice { Dice }
import ./names
import ./season

type Nature {
  // From 0 to 1. It sets their reviews, and shows a little in their proposals.
  talent: F64,
  // The chance that they propose, once they've read an invitation.
  keenness: F64,
  // The chance that they read an invitation in one step of the clock, if it's the only one.
  attention: F64,
  // They leave after this many proposals in a row without a win.
  tolerance: Int,
  // They leave after this many hours without an invitation.
  patience: Int,
}

pub type Crowd { dice: Dice, natures: List<Nature> = [] }

pub fn Crowd.new(dice: Dice) -> Crowd { Crowd { dice } }

pub spec fn Crowd.size(self) -> Int { @natures.size }

// Makes up the next person to sign up, and returns the part of them that's public.
pub fn Crowd.recruit(edit self) -> Profile {
  id = @natures.size
  @natures.push(Nature {
    talent: (@dice.roll(:talent, id, 0) + @dice.roll(:talent, id, 1)) / 2.0,
    keenness: @dice.between(0.1, 0.95, :keenness, id),
    attention: @dice.between(0.1, 0.6, :attention, id),
    tolerance: 10 + @dice.below(10, :tolerance, id),
    patience: (45 + @dice.below(90, :patience, id)) * calendar.day,
  })

  main = Skill.all[id % Skill.all.size]
  offset = @dice.below(3, :skills, id) - 1
  Profile {
    name: names.person(id + @dice.below(1000, :name, 0)),
    skills: Skills { main, second: if offset == 0 { none } else { main.neighbor(offset) } },
    capacity: 2 + @dice.below(3, :capacity, id),
  }
}

// What somebody does about a waiting invitation in this step, if anything. The more invitations
// they hold, the less likely they are to get to this one.
pub fn Crowd.reply(self, id: JobId, invited: Invitation, inbox: Int, now: Hour) -> Reply? {
  // Nobody is taken for silent before two days are up, and by then something has to happen.
  claim if now - invited.sent_at < 48 { result != :silence } else { result is not none }

  (person, age) = (invited.person(), now - invited.sent_at)
  nature = @natures[person]
  attention = nature.attention * season.season_of(calendar.month_of(now)).attention
  if @dice.roll(:reading, id, person, age) < attention / (1.0 + 0.4 * F64(inbox - 1)) {
    return if @dice.roll(:answer, id, person) < nature.keenness { :proposal } else { :refusal }
  }

  if age >= invitation.time_to_answer { :silence } else { none }
}

// How good a proposal is, from 0 to 1. It's mostly a matter of suiting that particular job.
pub fn Crowd.pitch(self, id: JobId, person: PersonId) -> F64 {
  0.7 * @dice.roll(:pitch, id, person) + 0.3 * @natures[person].talent
}

pub fn Crowd.review(self, id: JobId, person: PersonId) -> Stars {
  luck = @dice.between(-1.0, 1.0, :review, id, person)
  (usual_stars(@natures[person]) + luck).round().to_int_clamped(1, 5)
}

pub fn Crowd.reason_to_leave(self, id: PersonId, person: Freelancer, now: Hour) -> Reason? {
  (nature, record) = (@natures[id], person.record)
  if record.proposals_since_win >= nature.tolerance { return :worn_out }
  idle_since = record.last_invited_at else person.joined_at
  if now - idle_since >= nature.patience { :gave_up } else { none }
}

// A review depends on luck and on the worker's own talent, and on nothing else about anybody.
pub proof fn only_the_workers_talent_counts(a: Crowd, b: Crowd, id: JobId, worker: PersonId) {
  require a.dice == b.dice and worker < a.natures.size and worker < b.natures.size
  require identical(a.natures[worker].talent, b.natures[worker].talent)

  claim a.review(id, worker) == b.review(id, worker)
}

fn usual_stars(nature: Nature) -> F64 { 2.6 + 2.4 * nature.talent }

// The stars that somebody's work deserves, in hundredths. This is for showing to the lead, and
// package.stet lets only that one view call it.
pub fn Crowd.reveal_talent(self, person: PersonId) -> Int {
  (100.0 * usual_stars(@natures[person])).round().to_int_clamped(100, 500)
}
