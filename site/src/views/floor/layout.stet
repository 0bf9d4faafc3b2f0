// Where things go on the floor. Freelancers sit round a ring, with a sector for each main skill,
// and jobs stand inside the sector of the skill that they need. The middle is at 0, 0.
import math
import ../../market/calendar
import ../../market/job { JobId }
import ../../market/market { Market }
import ../../market/skill { Skill }

pub const ring_radius = 226.0

// In degrees, clockwise from the top. A little of each sector is left empty, to part them.
const sector = 360.0 / F64(Skill.all.size)
pub const seating = sector - 7.0

// The places for a sector's jobs, each as a radius and as degrees from the sector's middle.
const stands: List<(F64, F64)> = [
  (150.0, -12.0), (116.0, 18.0), (168.0, 13.0), (112.0, -20.0), (172.0, -26.0), (84.0, 0.0),
  (152.0, 27.0), (128.0, 1.0), (182.0, -4.0), (140.0, -29.0),
]

pub data Point { x: F64, y: F64 }

pub fn polar(radius: F64, degrees: F64) -> Point {
  radians = degrees * math.pi / 180.0
  Point { x: radius * radians.sin(), y: -radius * radians.cos() }
}

pub fn middle_of(skill: Skill) -> F64 { sector * F64(Int(skill)) }

// Each person's angle. People sit in the order in which they joined.
pub fn seats(market: Market) -> List<F64> {
  totals = Skill.all.map(skill => market.people.count(it => it.profile.skills.main == skill))
  var seated = List.filled(Skill.all.size, 0), angles = List<F64>()
  for person in market.people {
    main = person.profile.skills.main
    along = (F64(seated[Int(main)]) + 0.5) / F64(totals[Int(main)])
    angles.push(middle_of(main) + seating * (along - 0.5))
    seated[Int(main)] += 1
  }

  angles
}

pub data Stand { key id: JobId, at: Point }

// The jobs that are open or closed within the last day, newest first. A sector's jobs take its
// stands in turn, so a job never moves.
pub fn jobs_on_show(market: Market) -> List<Stand> {
  var posted = List.filled(Skill.all.size, 0), shown = List<Stand>()
  for id, job in market.jobs {
    main = job.brief.skills.main
    if (job.closed_at else market.now) >= market.now - calendar.day {
      (radius, degrees) = stands[posted[Int(main)] % stands.size]
      shown.push(Stand { id, at: polar(radius, middle_of(main) + degrees) })
    }

    posted[Int(main)] += 1
  }

  shown.reversed()
}

// Where a thread from a job to a seat bends, which makes it arrive square on to the ring.
pub fn bend(seat: F64) -> Point { polar(0.72 * ring_radius, seat) }
