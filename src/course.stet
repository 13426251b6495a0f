// A course: its obstacles, and the visits that its numbers ask for.
import ./geometry { Point }
import ./letters { runs_from_letter }
import ./obstacles { Entrance, Obstacle }
import ./order { counts_up, is_typed, running_order }
import ./problems { BadMap }
import ./shapes
import ./sheet { Sheet }
import ./sides { is_backward, is_nearer_way_out }
import ./visits { Visit, is_ambiguous, is_clear, reports_ambiguity, shows, visits_of }

// `visits` are in the order of their numbers, so number 1 is the first.
pub data Course { obstacles: List<Obstacle>, visits: List<Visit> }

pub fn Course.way_in(self, visit: Visit) -> Entrance {
  spec obstacle = @obstacles[visit.obstacle]
  claim result == if visit.side is :front { obstacle.front } else { obstacle.back }

  @obstacles[visit.obstacle].entrance(visit.side)
}

pub fn Course.way_out(self, visit: Visit) -> Entrance {
  spec obstacle = @obstacles[visit.obstacle]
  claim result == if visit.side is :front { obstacle.back } else { obstacle.front }

  @obstacles[visit.obstacle].entrance(visit.side.opposite())
}

// Returns the dog's line through the visit's obstacle.
pub fn Course.line_through(self, visit: Visit) -> List<Point> {
  @obstacles[visit.obstacle].line_from(visit.side)
}

pub fn read(sheet: Sheet) -> Course {
  // Every number on the map is beside just one obstacle. The visit with that number is to that
  // obstacle, from the side where the number is typed, whatever other visits it has.
  claim if succeeds {
    every label in sheet.labels {
      every number in label.numbers {
        number <= result.visits.size and shows(label, result.obstacles, result.visits[number - 1])
      }
    }
  }

  // However a tunnel curves, a number at one end of it never sends the dog in at the other.
  claim if succeeds {
    every label in sheet.labels {
      every number in label.numbers {
        visit = result.visits[number - 1]
        not is_backward(label, result.obstacles[visit.obstacle], visit.side)
      }
    }
  }

  // Nor does a number that's beside both mouths send the dog in at the one that's farther from it,
  // whichever of its characters that's measured from.
  claim if succeeds {
    every label in sheet.labels {
      every number in label.numbers {
        visit = result.visits[number - 1]
        not is_nearer_way_out(label, result.obstacles[visit.obstacle], visit.side)
      }
    }
  }

  // The dog steps onto a seesaw or a long jump where its letter is typed, and off at the other end.
  claim if succeeds {
    every visit in result.visits {
      obstacle = result.obstacles[visit.obstacle]
      if obstacle.kind is :seesaw | :long_jump {
        runs_from_letter(result.way_in(visit), result.way_out(visit), obstacle, sheet.symbols)
      }
    }
  }

  // There's no visit beyond those, and the obstacles are all that the map shows.
  claim if succeeds {
    shapes.recognize(sheet.symbols) returns recognized
      and result.obstacles == recognized
      and every at in 0..result.visits.size { is_typed(at + 1, sheet.labels) }
  }

  // Once the shapes are sound, every number that could belong to two of them is reported as such.
  claim if shapes.recognize(sheet.symbols) returns recognized {
    every label in sheet.labels {
      if is_ambiguous(label, recognized) {
        fails BadMap(bad) and any problem in bad.problems { reports_ambiguity(problem, label) }
      }
    }
  }

  // A map whose numbers are all clear and count up from 1 is never refused.
  claim if shapes.recognize(sheet.symbols) returns recognized
      and counts_up(sheet.labels)
      and every label in sheet.labels { is_clear(label, recognized) } {
    succeeds
  }

  found = shapes.recognize(sheet.symbols)
  shown = visits_of(sheet.labels, found)
  Course { obstacles: found, visits: running_order(sheet.labels).map(at => shown[at]) }
}
