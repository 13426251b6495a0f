// Gives each number on a map its visit: the one obstacle that it's beside, and the side that it
// shows.
import ./obstacles { Obstacle, Side }
import ./problems { BadMap, Problem, fail_if_any }
import ./sheet { Label }
import ./sides { could_belong, is_beside, shows_side }

// `obstacle` is a position in the course's list. The side belongs to the visit and not to the
// obstacle, so an obstacle can be taken both ways.
pub data Visit { obstacle: Size, side: Side }

// A seesaw or a long jump is entered only at its front, which is where its letter is.
spec fn is_way_in(obstacle: Obstacle, side: Side) -> Bool {
  side is :front or obstacle.kind is not :seesaw | :long_jump
}

// The label is beside the visit's obstacle and no other, and on the visit's side of it, which is a
// way in.
pub spec fn shows(label: Label, obstacles: [Obstacle], visit: Visit) -> Bool {
  visit.obstacle < obstacles.size
    and is_way_in(obstacles[visit.obstacle], visit.side)
    and shows_side(label, obstacles[visit.obstacle], visit.side)
    and every at in 0..obstacles.size {
      could_belong(label, obstacles[at]) == (at == visit.obstacle)
    }
}

pub spec fn is_ambiguous(label: Label, obstacles: [Obstacle]) -> Bool {
  any second in 0..obstacles.size {
    could_belong(label, obstacles[second])
      and any first in 0..second { could_belong(label, obstacles[first]) }
  }
}

pub spec fn reports_ambiguity(problem: Problem, label: Label) -> Bool {
  problem.cell == label.start and problem.mistake is :ambiguous(text, _) and text == label.text
}

pub spec fn is_clear(label: Label, obstacles: [Obstacle]) -> Bool {
  any visit: Visit { shows(label, obstacles, visit) }
}

fn visit_of(label: Label, obstacles: [Obstacle]) -> Visit {
  claim if succeeds { shows(label, obstacles, result) }

  // A label that's clear is never refused.
  claim every visit: Visit {
    if shows(label, obstacles, visit) { succeeds }
  }

  claim if is_ambiguous(label, obstacles) {
    fails Problem(problem) and reports_ambiguity(problem, label)
  }

  cell = label.start
  first = obstacles.find_where(obstacle => is_beside(label, obstacle))
    else fail Problem { cell, mistake: :stray(label.text) }
  if obstacles.find_last_where(obstacle => is_beside(label, obstacle)) != first {
    rivals = obstacles
      .filter(obstacle => is_beside(label, obstacle))
      .map(obstacle => obstacle.description())
    fail Problem { cell, mistake: :ambiguous(label.text, rivals) }
  }

  // The first obstacle that it's beside is also the last, so it's the only one.
  prove every at in 0..obstacles.size { could_belong(label, obstacles[at]) == (at == first) }

  obstacle = obstacles[first]
  side = sides.shown_by(label, obstacle)
    else fail Problem { cell, mistake: :unclear_side(label.text, obstacle.description()) }
  if obstacle.kind.is_one_way and side is :back {
    fail Problem { cell, mistake: :wrong_end(label.text, obstacle.description()) }
  }

  Visit { obstacle: first, side }
}

// Returns the visit that each label shows.
pub fn visits_of(labels: [Label], obstacles: [Obstacle]) -> List<Visit> {
  claim if succeeds {
    result.size == labels.size
      and every at in 0..labels.size { shows(labels[at], obstacles, result[at]) }
  }

  claim if every label in labels { is_clear(label, obstacles) } { succeeds }
  claim every label in labels {
    if is_ambiguous(label, obstacles) {
      fails BadMap(bad) and any problem in bad.problems { reports_ambiguity(problem, label) }
    }
  }

  var visits = List<Visit>(), problems = List<Problem>()
  for done, label in labels {
    invariant if every other in labels { is_clear(other, obstacles) } { problems.is_empty() }
    invariant every at in 0..done {
      if is_ambiguous(labels[at], obstacles) {
        any problem in problems { reports_ambiguity(problem, labels[at]) }
      }
    }

    invariant if problems.is_empty() {
      visits.size == done and every at in 0..done { shows(labels[at], obstacles, visits[at]) }
    }

    visit = visit_of(label, obstacles) catch Problem(problem) {
      problems.push(problem)
      continue
    }

    visits.push(visit)
  }

  fail_if_any(problems)
  visits
}
