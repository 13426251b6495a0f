// The mistakes that a map can have, and how each is explained to its author.
import ./geometry { Cell }
import ./obstacles { Kind }

// `could_be` has each kind that a shape may have been meant as. That's just one, unless it's planks
// with neither an `S` nor an `L`, or with both.
pub type Mistake =
  | unknown_character(Char)
  | bad_number(Text)
  | fork(could_be: List<Kind>)
  | two_crossings
  | cut_by_ramp
  | clash(Kind, Kind)
  | ring(could_be: List<Kind>)
  | too_short(Kind)
  | bent(Kind)
  | no_letter
  | second_letter(could_be: List<Kind>)
  | letter_inside(Kind)
  | off_middle(kind: Kind, letter: Char)
  | stray(label: Text)
  | ambiguous(label: Text, obstacles: List<Text>)
  | unclear_side(label: Text, obstacle: Text)
  | wrong_end(label: Text, obstacle: Text)
  | repeated(number: Int, earlier: Cell)
  | missing(first: Int, last: Int)
  | no_numbers
  | no_way_in(number: Int)
  | no_way_out(number: Int)
  | walled_off(from_number: Int)
  | one_way(number: Int, kind: Kind)

// A mistake in the map as a whole has no cell.
pub data Problem { cell: Cell?, mistake: Mistake }

// Each stage of reading a map fails with all the problems that it found, in reading order.
pub data BadMap { problems: List<Problem> }

pub fn fail_if_any(problems: [Problem]) {
  claim fails == (problems.size > 0)
  claim if fails BadMap(bad) {
    every problem in problems { bad.problems.has(problem) }
  }

  if problems.size > 0 {
    fail BadMap {
      problems: problems.sorted_by(problem => problem.cell else Cell { row: -1, column: 0 }),
    }
  }
}

pub fn Problem.message(self) -> Text {
  explanation = explain(@mistake)
  if @cell is some(cell) { "{cell.place()}: {explanation}" } else { explanation }
}

fn title(could_be: [Kind]) -> Text { could_be.map(kind => "{kind.title}").join(" or ") }

// Tunnels and ramps share some of their messages, which name them both.
fn shared_title(could_be: [Kind]) -> Text {
  if could_be is [:tunnel | :ramp] {
    "{Kind.tunnel.title} or a {Kind.ramp.title}"
  } else {
    title(could_be)
  }
}

fn explain(mistake: Mistake) -> Text {
  match mistake {
    :unknown_character('\t') => "a tab has no fixed width, so use spaces"
    :unknown_character(character) => {
      "'{character}' (U+{Int(character).hex(4).upper_ascii()}) isn't a map symbol; a note's line begins with ;"
    }
    :bad_number(text) => "'{text}' isn't an obstacle's number, such as 3, or a list, such as 3,7"
    :fork(could_be) => "a {shared_title(could_be)} forks here; draw it one character thick"
    :two_crossings => "{explain(:fork([:tunnel]))}, with no character in two crossings"
    :cut_by_ramp => "a tunnel has to run straight under the ramp and out on the other side"
    :clash(kind, other) => "a {kind.title} and a {other.title} cross here, so move them apart"
    :ring([:tunnel | :ramp]) => "this shape is a closed ring, with no way in"
    :ring(could_be) => "this {title(could_be)} is a closed ring, with no way in"
    :too_short(kind) => {
      "a {shared_title([kind])} needs two characters, to show which way it runs"
    }
    :bent(kind) => "a {kind.title} bends here, but has to be straight"
    :no_letter => "a seesaw or long jump needs an S or an L, at the end where the dog enters"
    :second_letter(could_be) => {
      "a {title(could_be)} has a second letter here, but needs just one, at an end"
    }
    :letter_inside(kind) => "a {kind.title} needs its letter at an end, where the dog enters"
    :off_middle(kind, letter) => {
      "a {kind.title}'s {letter} has to be the very middle of exactly one bar, as in -{letter}-"
    }
    :stray(label) => "{label} isn't beside an obstacle"
    :ambiguous(label, obstacles) => "{label} could belong to {obstacles.join(" or ")}"
    :unclear_side(label, obstacle) => "{label} doesn't show which side of {obstacle} to enter from"
    :wrong_end(label, obstacle) => "{label} is at the wrong end of {obstacle}"
    :repeated(number, earlier) => "{number} is already at {earlier.place()}"
    :missing(first, last) if first == last => "{first} is missing before this number"
    :missing(first, last) => "{first} to {last} are missing before this number"
    :no_numbers => "the map has no numbers"
    :no_way_in(number) => "another obstacle blocks the way into number {number}"
    :no_way_out(number) => "another obstacle blocks the way out of number {number}"
    :walled_off(number) => "the dog can't get from number {number} to number {number + 1}"
    :one_way(number, kind) => "number {number} is a {kind.title}, which can't be taken backwards"
  }
}
