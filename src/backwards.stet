// What it is to walk a course backwards.
//
// A backward walk retraces the forward one. The dog makes the same visits from the last to the
// first, and goes in where it would have come out. Each visit keeps its typed number.
//
// Every length is the forward walk's, the whole one included. The same floats could round the other
// way if they were added up from the finish. The routes, the turns and the traps depend on which
// way the dog faces, so those are found afresh.
import ./course { Course }
import ./problems { BadMap, Problem, fail_if_any }
import ./ring { Ring }
import ./traps
import ./turns
import ./visits { Visit }
import ./walk { Leg, Step, Walk, follows_the_rules, leads_on, warns_rightly }

// The visit isn't to an obstacle that's entered only at its letter.
spec fn is_reversible(course: Course, visit: Visit) -> Bool {
  course.obstacles.get(visit.obstacle) is some(obstacle)
    and obstacle.kind is not :seesaw | :long_jump
}

// Refuses each number that would send the dog onto a seesaw or a long jump from the wrong end.
pub fn refuse_one_way(course: Course) {
  claim succeeds == every visit in course.visits { is_reversible(course, visit) }

  var problems = List<Problem>()
  for at, visit in course.visits {
    obstacle = course.obstacles[visit.obstacle]
    if obstacle.kind.is_one_way {
      problems.push(Problem { cell: obstacle.top_left(), mistake: :one_way(at + 1, obstacle.kind) })
    }
  }

  fail_if_any(problems)
}

// The forward walk comes first, so a blocked entrance or a leg that's walled off is reported just
// as it is without `--reverse`.
pub fn walk_of(course: Course) -> Walk {
  claim if walk.of(course) fails BadMap(bad) { fails BadMap(reported) and reported == bad }
  claim if walk.of(course) returns _ {
    succeeds == every visit in course.visits { is_reversible(course, visit) }
  }

  // The visits come in the opposite order, each with its own number, and the dog goes in where it
  // would have come out.
  claim if succeeds {
    result.steps.size == course.visits.size and every at, step in result.steps {
      before = course.visits.size - 1 - at
      step.number == before + 1
        and step.visit.obstacle == course.visits[before].obstacle
        and course.way_in(step.visit) == course.way_out(course.visits[before])
        and course.way_out(step.visit) == course.way_in(course.visits[before])
    }
  }

  // The whole course, each obstacle and each leg is as long as it is forwards.
  claim if succeeds {
    walk.of(course) returns forwards
      and identical(result.meters, forwards.meters)
      and every at, step in result.steps {
        before = forwards.steps.size - 1 - at
        identical(step.through_meters, forwards.steps[before].through_meters)
          and (before == 0 or identical(step.leg?.meters, forwards.steps[before - 1].leg?.meters))
      }
  }

  claim if succeeds { follows_the_rules(course, result.steps) }

  forwards = walk.of(course)
  refuse_one_way(course)
  ring = Ring(course.obstacles)
  last = forwards.steps.size - 1
  Walk {
    steps: List.filled_by(last + 1, at => step_back(course, ring, forwards.steps, last - at)),
    meters: forwards.meters,
  }
}

fn from_other_side(visit: Visit) -> Visit { Visit { ..visit, side: visit.side.opposite() } }

// Retraces `forwards[at]`, and then the leg that led to it.
fn step_back(course: Course, ring: Ring, forwards: [Step], at: Size) -> Step {
  proved require ring.obstacles == course.obstacles

  spec next = if at > 0 { some(from_other_side(forwards[at - 1].visit)) } else { none }
  claim leads_on(course, result, next) and warns_rightly(course, result, next)

  visit = from_other_side(forwards[at].visit)
  Step {
    number: forwards[at].number,
    visit,
    through_meters: forwards[at].through_meters,
    curve: turns.overall(course.line_through(visit)),
    leg: if at > 0 { leg_back(course, ring, visit, forwards[at - 1]) } else { none },
  }
}

// Returns the leg from `visit` back to the step that came before it on the forward walk.
fn leg_back(course: Course, ring: Ring, visit: Visit, before: Step) -> Leg {
  proved require ring.obstacles == course.obstacles

  next = from_other_side(before.visit)
  routes = walk.routes_between(course, ring, visit, next)
  if routes.is_empty() { panic("a leg that's open one way is open the other") }
  Leg {
    routes,
    meters: before.leg?.meters else panic("only the last step has no leg"),
    traps: traps.ahead_of(ring, course.obstacles, course.way_out(visit), next),
  }
}
