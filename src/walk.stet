// Joins a course's visits into the dog's whole path.
import ./course { Course, Visit }
import ./geometry { Point, line_meters }
import ./problems { BadMap, Problem, fail_if_any }
import ./ring { Ring, is_unblocked }
import ./routes { joins }
import ./traps { Trap, are_the_traps }
import ./turns { Turn }

// `line` runs from where one obstacle ends to where the next begins.
pub data Route { line: List<Point>, turns: List<Turn> }

// The run between two obstacles. It has two routes if it's just as short to go left as right.
pub data Leg { routes: List<Route>, meters: F64, traps: List<Trap> }

// One visit, and the leg that follows it unless it's the last. `through_meters` and `curve`
// are about the obstacle itself.
pub data Step { visit: Visit, through_meters: F64, curve: Turn?, leg: Leg? }

pub fn Step.meters(self) -> F64 { @through_meters + (@leg?.meters else 0.0) }

pub fn total_meters(steps: [Step]) -> F64 { steps.sum(step => step.meters()) }

// Every step but the last has a leg, whose traps are those that the dog sees from its way out.
spec fn warns_rightly(course: Course, at: Size, leg: Leg?) -> Bool {
  (some(visit), some(next)) =
    (course.visits.get(at), course.visits.get(at + 1)) else return leg is none
  obstacle = course.obstacles.get(visit.obstacle) else return false
  way_out = if visit.side is :front { obstacle.back } else { obstacle.front }
  leg is some(onward) and are_the_traps(onward.traps, course.obstacles, way_out, next)
}

// Neither the way in nor the way out is blocked by another obstacle.
spec fn is_passable(course: Course, visit: Visit) -> Bool {
  obstacle = course.obstacles.get(visit.obstacle) else return false
  is_unblocked(obstacle.front, visit.obstacle, course.obstacles)
    and is_unblocked(obstacle.back, visit.obstacle, course.obstacles)
}

// The line goes from one visit's way out to its gate, from there to the next one's gate without
// touching any obstacle, and then in from that visit's side.
spec fn leads_between(line: [Point], course: Course, visit: Visit, next: Visit) -> Bool {
  (some(from), some(to)) =
    (course.obstacles.get(visit.obstacle), course.obstacles.get(next.obstacle)) else return false
  way_out = if visit.side is :front { from.back } else { from.front }
  way_in = if next.side is :front { to.front } else { to.back }
  line.size >= 3
    and line[0] == way_out.point
    and line[line.size - 1] == way_in.point
    and joins(line[1..line.size - 1], way_out.gate, way_in.gate, course.obstacles)
}

// The leg has a route, and each that it has leads on to the next visit.
spec fn leads_on(course: Course, at: Size, leg: Leg?) -> Bool {
  (some(visit), some(next)) =
    (course.visits.get(at), course.visits.get(at + 1)) else return leg is none
  leg is some(onward)
    and onward.routes.size > 0
    and every route in onward.routes { leads_between(route.line, course, visit, next) }
}

pub fn steps(course: Course) -> List<Step> {
  // The dog makes every visit, in order, and no other.
  claim if succeeds {
    result.size == course.visits.size
      and every at in 0..result.size { result[at].visit == course.visits[at] }
  }

  claim if succeeds {
    every at in 0..result.size { warns_rightly(course, at, result[at].leg) }
  }

  // Between two obstacles, the path never runs through one.
  claim if succeeds {
    every at in 0..result.size {
      is_passable(course, result[at].visit) and leads_on(course, at, result[at].leg)
    }
  }

  ring = Ring(course.obstacles)
  check_entrances(course, ring)
  List.filled_by(course.visits.size, at => step(course, ring, at))
}

// Returns the steps of a reversed course, with the distances that were measured forwards. Floats
// that are added up in another order can round the other way.
pub fn steps_back(reversed: Course, forwards: [Step]) -> List<Step> {
  require forwards.size == reversed.visits.size

  // Each obstacle and each leg is as long as it is forwards.
  claim if succeeds {
    result.size == forwards.size and every at, step in result {
      before = forwards.size - 1 - at
      identical(step.through_meters, forwards[before].through_meters)
        and (before == 0 or identical(step.leg?.meters, forwards[before - 1].leg?.meters))
    }
  }

  // The visits, the path and the traps follow the same rules as on any other walk.
  claim if succeeds {
    every at, step in result {
      step.visit == reversed.visits[at]
        and is_passable(reversed, step.visit)
        and leads_on(reversed, at, step.leg)
        and warns_rightly(reversed, at, step.leg)
    }
  }

  afresh = steps(reversed)
  last = afresh.size - 1
  List.filled_by(afresh.size, at => Step {
    ..afresh[at],
    through_meters: forwards[last - at].through_meters,
    leg: afresh[at].leg.map(leg => Leg {
      ..leg,
      meters: forwards[last - at - 1].leg?.meters else panic("only the last step has no leg"),
    }),
  })
}

fn step(course: Course, ring: Ring, at: Size) -> Step {
  proved require ring.obstacles == course.obstacles

  claim if succeeds {
    result.visit == course.visits[at] and warns_rightly(course, at, result.leg)
  }

  claim if succeeds { leads_on(course, at, result.leg) }

  // The visit that comes next on the course is never among the traps.
  claim if succeeds and result.leg is some(onward) {
    every trap in onward.traps { trap.visit != course.visits[at + 1] }
  }

  visit = course.visits[at]
  through = course.obstacles[visit.obstacle].line_from(visit.side)
  var leg: Leg? = none
  if course.visits.get(at + 1) is some(next) {
    leg = leg_between(course, ring, visit, next) else {
      cell = course.obstacles[next.obstacle].top_left()
      fail BadMap { problems: [Problem { cell, mistake: :walled_off(at + 1) }] }
    }
  }

  Step { visit, through_meters: line_meters(through), curve: turns.overall(through), leg }
}

fn check_entrances(course: Course, ring: Ring) {
  proved require ring.obstacles == course.obstacles

  claim succeeds == every visit in course.visits { is_passable(course, visit) }

  var problems = List<Problem>()
  for at, visit in course.visits {
    invariant problems.is_empty()
      == every done in 0..at { is_passable(course, course.visits[done]) }

    cell = course.obstacles[visit.obstacle].top_left()
    if not ring.is_open(course.way_in(visit), visit.obstacle) {
      problems.push(Problem { cell, mistake: :no_way_in(at + 1) })
    }

    if not ring.is_open(course.way_out(visit), visit.obstacle) {
      problems.push(Problem { cell, mistake: :no_way_out(at + 1) })
    }
  }

  fail_if_any(problems)
}

fn leg_between(course: Course, ring: Ring, visit: Visit, next: Visit) -> Leg? {
  proved require ring.obstacles == course.obstacles

  claim if result is some(leg) {
    leg.routes.size > 0
      and every route in leg.routes { leads_between(route.line, course, visit, next) }
  }

  (way_out, way_in) = (course.way_out(visit), course.way_in(next))
  found = routes.shortest(ring, way_out, way_in.gate).map(between => {
    line = [way_out.point] + between + [way_in.point]
    Route { line, turns: turns.along(line) }
  })

  Leg {
    meters: try found.map(route => line_meters(route.line)).min(),
    routes: found,
    traps: traps.ahead_of(ring, course.obstacles, way_out, next),
  }
}
