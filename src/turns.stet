// The turns along a line, as the dog that runs it feels them.
import ./geometry { Point, are_mirrored }

// `about` is straight back the way that the dog came, which is neither left nor right.
pub type Hand = left | right | about

const degree = 1_000_000_000

// Angles are in billionths of a degree, so that their sum can be rounded once.
pub data Turn { hand: Hand, angle: Int }

pub fn Turn.degrees(self) -> Int { (@angle + degree / 2) / degree }

spec fn is_straight_on(before: Point, after: Point) -> Bool {
  before.x * after.y == before.y * after.x and before.x * after.x + before.y * after.y >= 0
}

pub fn turn(before: Point, after: Point) -> Turn? {
  claim (result is none) == is_straight_on(before, after)

  // A dog that runs up the map turns left toward the map's left, and one that runs down it turns
  // left toward the map's right.
  claim if before.x == 0 and before.y != 0 and after.x != 0 {
    result is some(made) and (made.hand is :left) == ((before.y < 0) == (after.x < 0))
  }

  (cross, dot) = (before.cross(after), before.dot(after))
  if cross == 0 and dot >= 0 { return none }
  Turn {
    hand: if cross < 0 { :left } else if cross > 0 { :right } else { :about },
    angle: angle_of(cross.abs(), dot),
  }
}

fn angle_of(sideways: Int, forward: Int) -> Int {
  (F64(sideways).atan2(F64(forward)).to_degrees() * F64(degree)).round().to_int()
    else panic("an angle is finite")
}

pub proof fn mirroring_swaps_a_turn(
  before: Point,
  after: Point,
  mirror_before: Point,
  mirror_after: Point,
) {
  require are_mirrored(before, mirror_before, 0), are_mirrored(after, mirror_after, 0)

  claim if turn(before, after) is some(made)
      and turn(mirror_before, mirror_after) is some(mirrored) {
    mirrored.angle == made.angle
      and (mirrored.hand is :left) == (made.hand is :right)
      and (mirrored.hand is :right) == (made.hand is :left)
  }

  claim is_straight_on(before, after) == is_straight_on(mirror_before, mirror_after)
}

// Returns the line's turns in order. Bends to the same side, one after another, make one turn.
pub fn along(line: [Point]) -> List<Turn> {
  var points = copy line, bends = List<Turn>()
  points.dedup()
  for at in 1..points.size - 1 {
    if turn(points[at].minus(points[at - 1]), points[at + 1].minus(points[at])) is some(bend) {
      bends.push(bend)
    }
  }

  added_up(bends)
}

// Leaves out the turns that round to 0°. Those on either side of one may then make a single turn.
pub fn felt(turns: [Turn]) -> List<Turn> { added_up(turns.filter(made => made.degrees() > 0)) }

fn added_up(bends: [Turn]) -> List<Turn> {
  claim every at in 1..result.size { result[at - 1].hand != result[at].hand }

  var sums = List<Turn>()
  for bend in bends {
    if sums.last()?.hand == bend.hand {
      sums[sums.size - 1].angle += bend.angle
    } else {
      sums.push(bend)
    }
  }

  sums
}

// Returns what a tunnel's bends add up to. One at a time, they'd mostly be the steps that any curve
// has when it's drawn in characters.
pub fn overall(line: [Point]) -> Turn? {
  rightward = along(line).sum(bend => match bend.hand {
    :left => -bend.angle
    :right => bend.angle
    :about => panic("an obstacle doesn't double back")
  })

  total = Turn { hand: if rightward < 0 { :left } else { :right }, angle: rightward.abs() }
  if total.degrees() == 0 { none } else { total }
}
