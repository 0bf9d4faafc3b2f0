// Where things go on the floor. Freelancers sit round a ring, with a sector for each main skill,
// and jobs stand inside the sector of the skill that they need. The middle is at 0, 0.
import math
import ../../market/calendar
import ../../market/job { JobId }
import ../../market/market { Market }
import ../../market/skill { Skill }

pub const ring_radius = 226.0

// In degrees, clockwise from the top. A little of each sector is left empty, to part them.
const sector = 360.0 / F64(Skill.all.size)
pub const seating = sector - 7.0

// The places for a sector's jobs, each as a radius and as degrees from the sector's middle. The
// roomiest come first. None of the 9,999 markets can need more than 22 at once.
const stands: List<(F64, F64)> = [
  (150.0, -12.0), (116.0, 18.0), (168.0, 13.0), (112.0, -20.0), (172.0, -26.0), (84.0, 0.0),
  (152.0, 27.0), (128.0, 1.0), (182.0, -4.0), (140.0, -29.0), (198.0, 33.0), (76.0, 33.0),
  (198.0, -16.0), (198.0, 21.0), (198.0, 6.0), (118.0, 33.0), (158.0, 3.0), (198.0, -30.0),
  (84.0, -19.0), (140.0, 12.0), (180.0, 27.0), (172.0, -17.0), (90.0, 17.0), (108.0, -7.0),
  (194.0, 13.0), (198.0, -23.0), (106.0, 6.0), (98.0, -32.0),
]

pub data Point { x: F64, y: F64 }

pub fn polar(radius: F64, degrees: F64) -> Point {
  radians = degrees * math.pi / 180.0
  Point { x: radius * radians.sin(), y: -radius * radians.cos() }
}

pub fn middle_of(skill: Skill) -> F64 { sector * F64(Int(skill)) }

// Each person's angle. People sit in the order in which they joined.
pub fn seats(market: Market) -> List<F64> {
  totals = Skill.all.map(skill => market.people.count(it => it.profile.skills.main == skill))
  var seated = List.filled(Skill.all.size, 0), angles = List<F64>()
  for person in market.people {
    main = person.profile.skills.main
    along = (F64(seated[Int(main)]) + 0.5) / F64(totals[Int(main)])
    angles.push(middle_of(main) + seating * (along - 0.5))
    seated[Int(main)] += 1
  }

  angles
}

pub data Stand { key id: JobId, at: Point }

// The jobs that are open or closed within the last day, newest first. Each has the first stand in
// its sector that was free when it was posted, so a job never moves or covers another.
pub fn jobs_on_show(market: Market) -> List<Stand> {
  var taken_until = List.filled(Skill.all.size, List.filled(stands.size, Int.min_value()))
  var shown = List<Stand>()
  for id, job in market.jobs {
    main = job.brief.skills.main
    place = taken_until[Int(main)].find_where(hour => hour <= job.brief.posted_at)
      else panic("a sector has a stand for each of its jobs")
    leaves_at = (job.closed_at else market.now) + calendar.day
    taken_until[Int(main)][place] = leaves_at
    if leaves_at >= market.now {
      (radius, degrees) = stands[place]
      shown.push(Stand { id, at: polar(radius, middle_of(main) + degrees) })
    }
  }

  shown.reversed()
}

// Where a thread from a job to a seat bends, which makes it arrive square on to the ring.
pub fn bend(seat: F64) -> Point { polar(0.72 * ring_radius, seat) }
