// One job and its invitations, from the day that it's posted until it's delivered or lost.
import ./calendar { Hour }
import ./invitation { Invitation, PersonId, Pick, Reply, Status, Wave }
import ./skill { Skills }

// A job's place in the market's list of jobs.
pub type JobId = Size

pub type Stars = Int where 1 <= it <= 5

// What the client asks for. The client leaves at the deadline, after two, three or four days, if
// nobody has been hired.
pub data Brief {
  title: Text,
  client: Text,
  skills: Skills,
  proposal_hours: Int,
  posted_at: Hour,
  deadline: Hour,
} where [48, 72, 96].has(deadline - posted_at) and 1 <= proposal_hours <= 3

pub fn Brief.days_allowed(self) -> Int { (@deadline - @posted_at) / calendar.day }

pub type Job {
  pub readonly brief: Brief,
  pub readonly invitations: List<Invitation> = [],
  pub readonly closed_at: Hour? = none,
  pub readonly winner: PersonId? = none,
  pub readonly review: Stars? = none,
}
  // Nobody is invited to the same job twice.
  claim every later in 0..@invitations.size {
    every earlier in 0..later {
      @invitations[earlier].person() != @invitations[later].person()
    }
  }
  // Only the winner's invitation is won, and a job that has a winner is closed.
  claim every it in @invitations { (it.status == :won) == (@winner == it.person()) }
  claim if @winner is not none { @closed_at is not none }
  claim if @review is not none { @winner is not none }
  // A closed job leaves nobody waiting, and no proposal on the table.
  claim if @closed_at is not none {
    every it in @invitations { it.status != :waiting and it.status != :proposed }
  }

pub fn Job.new(brief: Brief) -> Job { Job { brief } }

pub fn Job.is_open(self) -> Bool { @closed_at is none }

// Who is working on it now, if anyone is.
pub fn Job.worker(self) -> PersonId? {
  claim every person: PersonId {
    (result == person) == (@winner == person and @review is none)
  }

  if @review is none { @winner } else { none }
}

pub fn Job.has_invited(self, person: PersonId) -> Bool {
  @invitations.any(it => it.person() == person)
}

pub fn Job.has(self, person: PersonId, status: Status) -> Bool {
  claim result == any it in @invitations { it.pick.person == person and it.status == status }

  @invitations.any(it => it.person() == person and it.status == status)
}

pub fn Job.count(self, status: Status) -> Int { @invitations.count(it => it.status == status) }

pub fn Job.waves_sent(self) -> Int { @invitations.last()?.wave.number else 0 }

pub fn Job.wave(self, number: Int) -> List<Invitation> {
  @invitations.filter(it => it.wave.number == number)
}

pub fn Job.invite(edit self, pick: Pick, wave: Wave, now: Hour) {
  proved require @is_open() and not @has_invited(pick.person)

  @invitations.push(Invitation { pick, wave, sent_at: now })
}

pub fn Job.hear(edit self, person: PersonId, reply: Reply, now: Hour) {
  @invitations = @invitations.map(it => if it.person() == person and it.status == :waiting {
    it.after(reply, now)
  } else {
    it
  })
}

// Closes one person's invitation, since they can no longer take the job.
pub fn Job.withdraw(edit self, person: PersonId, now: Hour) {
  @invitations = @invitations.map(it => if it.person() == person { it.closed(now) } else { it })
}

pub fn Job.award(edit self, person: PersonId, now: Hour) {
  proved require @has(person, :proposed)
  claim (old @winner) is none and @winner == person and @closed_at == now

  // Whichever invitations were open close at that same moment.
  claim @invitations.size == old @invitations.size
  claim every at, it in old @invitations {
    if it.is_open() { @invitations[at].closed_at == now }
  }

  @invitations =
    @invitations.map(it => if it.person() == person { it.accepted(now) } else { it.closed(now) })
  @winner = person
  @closed_at = now
}

// The client leaves without hiring anyone.
pub fn Job.lose(edit self, now: Hour) {
  proved require @is_open()

  @invitations = @invitations.map(it => it.closed(now))
  @closed_at = now
}

pub fn Job.deliver(edit self, stars: Stars) {
  proved require @worker() is not none

  @review = stars
}
