// Puts a walk into words.
import unicode
import ./course { Course }
import ./geometry { Point }
import ./traps { Trap }
import ./turns { Turn }
import ./visits { Visit }
import ./walk { Leg, Step, Walk }

// Names the direction of a step as on a compass, with north at the top of the map. Every slanted
// step has two letters, since obstacles run either straight or along the characters' diagonals.
fn compass(step: Point) -> Text {
  // y grows down the map, which is south.
  claim result.has('N') == (step.y < 0) and result.has('S') == (step.y > 0)
  claim result.has('W') == (step.x < 0) and result.has('E') == (step.x > 0)

  north_south = if step.y < 0 { "N" } else if step.y > 0 { "S" } else { "" }
  east_west = if step.x < 0 { "W" } else if step.x > 0 { "E" } else { "" }
  "{north_south}{east_west}"
}

fn meters_text(meters: F64) -> Text { "{((meters * 10.0).round() / 10.0).to_fixed(1)} m" }

fn turn_text(turn: Turn) -> Text { "{turn.hand.name} {turn.degrees()}°" }

fn way_text(shown: [Turn]) -> Text {
  // A way never shows two turns in a row to the same side.
  proved require every at in 1..shown.size { shown[at - 1].hand != shown[at].hand }

  if shown.is_empty() { "straight" } else { shown.map(turn_text).join(", ") }
}

fn turns_text(leg: Leg) -> Text {
  var choices = leg.routes.map(route => way_text(turns.felt(route.turns)))
  choices.dedup()
  choices.join(" OR ")
}

fn row(course: Course, step: Step) -> List<Text> {
  kind = course.obstacles[step.visit.obstacle].kind
  length = if kind.is_bar { "" } else { " {meters_text(step.through_meters)}" }
  curve = if step.curve is some(turn) { ", {turn_text(turn)}" } else { "" }
  onward: List<Text> = if step.leg is some(leg) {
    [meters_text(leg.meters), turns_text(leg)]
  } else {
    ["finish"]
  }

  ["{step.number}", "{kind.title}{length}{curve}", compass(course.way_in(step.visit).outward())]
    + onward
}

fn trap_text(course: Course, trap: Trap, next: Visit) -> Text {
  obstacle = course.obstacles[trap.visit.obstacle]
  entrance = if obstacle.kind.is_bar { "side" } else { "end" }
  what = if trap.visit.obstacle == next.obstacle {
    "the wrong {entrance} of the next {obstacle.kind.title}"
  } else {
    "the {obstacle.kind.title}"
  }

  "{what} at {obstacle.cell_at(trap.visit.side).place()}, {meters_text(trap.meters)} ahead"
}

fn traps_text(course: Course, steps: [Step]) -> Text {
  var text = ""
  for at, step in steps {
    leg = step.leg else continue
    for trap in leg.traps {
      warning = trap_text(course, trap, steps[at + 1].visit)
      text.add("  after {step.number}: {warning}\n")
    }
  }

  if text.is_empty() { "Traps: none\n" } else { "Traps:\n{text}" }
}

pub fn describe(course: Course, walk: Walk) -> Text {
  var rows: List<List<Text>> = [["No", "Obstacle", "From", "To next", "Turns on the way"]]
  for step in walk.steps { rows.push(row(course, step)) }
  listing = unicode.format_table(rows, [:right, :left, :left, :right])
  "{listing}\nLength: {meters_text(walk.meters)}\n{traps_text(course, walk.steps)}"
}
