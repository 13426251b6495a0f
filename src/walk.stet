// Joins a course's visits into the dog's whole path.
import ./course { Course }
import ./geometry { Point, line_meters }
import ./problems { BadMap, Problem, fail_if_any }
import ./ring { Ring, fully_open }
import ./routes { joins }
import ./traps { Trap, are_the_traps }
import ./turns { Turn }
import ./visits { Visit }

// `line` runs from where one obstacle ends to where the next begins.
pub data Route { line: List<Point>, turns: List<Turn> }

// The run between two obstacles. It has two routes if it's just as short to go left as right.
pub data Leg { routes: List<Route>, meters: F64, traps: List<Trap> }

// One visit, and the leg that follows it unless it's the last. `number` is the one that's typed for
// the visit. `through_meters` and `curve` are about the obstacle itself.
pub data Step { number: Int, visit: Visit, through_meters: F64, curve: Turn?, leg: Leg? }

// `steps` are in the order that the dog makes them, and `meters` is the whole length.
pub data Walk { steps: List<Step>, meters: F64 }

fn Step.meters(self) -> F64 { @through_meters + (@leg?.meters else 0.0) }

fn total_meters(steps: [Step]) -> F64 { steps.sum(step => step.meters()) }

// Every step but the last has a leg, whose traps are those that the dog sees from its way out.
pub spec fn warns_rightly(course: Course, step: Step, following: Visit?) -> Bool {
  opaque

  next = following else return step.leg is none
  obstacle = course.obstacles.get(step.visit.obstacle) else return false
  way_out = if step.visit.side is :front { obstacle.back } else { obstacle.front }
  step.leg is some(leg) and are_the_traps(leg.traps, course.obstacles, way_out, next)
}

// Neither the way in nor the way out is blocked by another obstacle.
spec fn is_passable(course: Course, visit: Visit) -> Bool {
  obstacle = course.obstacles.get(visit.obstacle) else return false
  fully_open(obstacle.front, visit.obstacle, course.obstacles)
    and fully_open(obstacle.back, visit.obstacle, course.obstacles)
}

// The line goes from one visit's way out to its gate, from there to the next one's gate without
// touching any obstacle, and then in from that visit's side.
spec fn leads_between(line: [Point], course: Course, visit: Visit, next: Visit) -> Bool {
  (some(from), some(to)) =
    (course.obstacles.get(visit.obstacle), course.obstacles.get(next.obstacle)) else return false
  way_out = if visit.side is :front { from.back } else { from.front }
  way_in = if next.side is :front { to.front } else { to.back }
  line.size >= 3
    and line[0] == way_out.point
    and line[line.size - 1] == way_in.point
    and joins(line[1..line.size - 1], way_out.gate, way_in.gate, course.obstacles)
}

// The leg has a route, and each that it has leads on to the next visit.
pub spec fn leads_on(course: Course, step: Step, following: Visit?) -> Bool {
  opaque

  next = following else return step.leg is none
  step.leg is some(leg)
    and leg.routes.size > 0
    and every route in leg.routes { leads_between(route.line, course, step.visit, next) }
}

// What's true of any walk, whatever the order of its visits: between two obstacles the path never
// runs through one, and the dog is warned of just the traps that it sees.
pub spec fn follows_the_rules(course: Course, steps: [Step]) -> Bool {
  every at, step in steps {
    next = steps.get(at + 1)?.visit
    is_passable(course, step.visit)
      and leads_on(course, step, next)
      and warns_rightly(course, step, next)
  }
}

// Walks the course forwards, from number 1.
pub fn of(course: Course) -> Walk {
  // The dog makes every visit, in order, and no other.
  claim if succeeds {
    result.steps.size == course.visits.size and every at, step in result.steps {
      step.number == at + 1 and step.visit == course.visits[at]
    }
  }

  claim if succeeds { follows_the_rules(course, result.steps) }
  claim if succeeds { identical(result.meters, total_meters(result.steps)) }

  ring = Ring(course.obstacles)
  check_entrances(course, ring)
  steps = List.filled_by(course.visits.size, at => step(course, ring, at))

  // So the visit that each leg was found for is the next step's.
  prove every at in 0..steps.size { steps[at].visit == course.visits[at] }

  Walk { meters: total_meters(steps), steps }
}

fn step(course: Course, ring: Ring, at: Size) -> Step {
  proved require ring.obstacles == course.obstacles

  claim if succeeds {
    result.visit == course.visits[at] and warns_rightly(course, result, course.visits.get(at + 1))
  }

  claim if succeeds { leads_on(course, result, course.visits.get(at + 1)) }

  (number, visit) = (at + 1, course.visits[at])
  through = course.line_through(visit)
  var leg: Leg? = none
  if course.visits.get(at + 1) is some(next) {
    leg = leg_between(course, ring, visit, next) else {
      cell = course.obstacles[next.obstacle].top_left()
      fail BadMap { problems: [Problem { cell, mistake: :walled_off(number) }] }
    }
  }

  Step { number, visit, through_meters: line_meters(through), curve: turns.overall(through), leg }
}

fn check_entrances(course: Course, ring: Ring) {
  proved require ring.obstacles == course.obstacles

  claim succeeds == every visit in course.visits { is_passable(course, visit) }

  var problems = List<Problem>()
  for at, visit in course.visits {
    invariant problems.is_empty()
      == every done in 0..at { is_passable(course, course.visits[done]) }

    cell = course.obstacles[visit.obstacle].top_left()
    if not ring.is_fully_open(course.way_in(visit), visit.obstacle) {
      problems.push(Problem { cell, mistake: :no_way_in(at + 1) })
    }

    if not ring.is_fully_open(course.way_out(visit), visit.obstacle) {
      problems.push(Problem { cell, mistake: :no_way_out(at + 1) })
    }
  }

  fail_if_any(problems)
}

fn leg_between(course: Course, ring: Ring, visit: Visit, next: Visit) -> Leg? {
  proved require ring.obstacles == course.obstacles

  claim if result is some(leg) {
    leg.routes.size > 0
      and every route in leg.routes { leads_between(route.line, course, visit, next) }
  }

  found = routes_between(course, ring, visit, next)
  Leg {
    meters: try found.map(route => line_meters(route.line)).min(),
    routes: found,
    traps: traps.ahead_of(ring, course.obstacles, course.way_out(visit), next),
  }
}

// Returns the shortest routes from one visit to the next. There are none if it's walled off.
pub fn routes_between(course: Course, ring: Ring, visit: Visit, next: Visit) -> List<Route> {
  proved require ring.obstacles == course.obstacles

  claim every route in result { leads_between(route.line, course, visit, next) }

  (way_out, way_in) = (course.way_out(visit), course.way_in(next))
  routes.shortest(ring, way_out, way_in.gate).map(between => {
    line = [way_out.point] + between + [way_in.point]
    Route { line, turns: turns.along(line) }
  })
}
