// The mistakes that a map can have, and how each is explained to its author.
import ./geometry { Cell }

// `kind` names the obstacle that a chain of characters was meant to be. Tunnels and ramps have
// none, since they share their messages.
pub type Mistake =
  | unknown_character(Char)
  | bad_number(Text)
  | fork(kind: Text?)
  | two_crossings
  | cut_by_ramp
  | clash(kind: Text, other_kind: Text)
  | ring(kind: Text?)
  | too_short(kind: Text?)
  | bent(kind: Text?)
  | no_letter
  | second_letter(kind: Text)
  | letter_inside(kind: Text)
  | off_middle(kind: Text, letter: Char)
  | stray(label: Text)
  | ambiguous(label: Text, obstacles: List<Text>)
  | unclear_side(label: Text, obstacle: Text)
  | wrong_end(label: Text, obstacle: Text)
  | repeated(number: Int, earlier: Cell)
  | missing(first: Int, last: Int)
  | no_numbers
  | no_way_in(number: Int)
  | no_way_out(number: Int)
  | walled_off(from_number: Int)
  | one_way(number: Int, kind: Text)

// A mistake in the map as a whole has no cell.
pub data Problem { cell: Cell?, mistake: Mistake }

// Each stage of reading a map fails with all the problems that it found, in reading order.
pub data BadMap { problems: List<Problem> }

pub fn fail_if_any(problems: [Problem]) {
  claim fails == (problems.size > 0)
  claim if fails BadMap(bad) {
    every problem in problems { bad.problems.has(problem) }
  }

  if problems.size > 0 {
    fail BadMap {
      problems: problems.sorted_by(problem => problem.cell else Cell { row: -1, column: 0 }),
    }
  }
}

pub fn Problem.message(self) -> Text {
  explanation = explain(@mistake)
  if @cell is some(cell) { "{cell.place()}: {explanation}" } else { explanation }
}

fn explain(mistake: Mistake) -> Text {
  match mistake {
    :unknown_character('\t') => "a tab has no fixed width, so use spaces"
    :unknown_character(character) => {
      "'{character}' (U+{Int(character).hex(4).upper_ascii()}) isn't a map symbol; a note's line begins with ;"
    }
    :bad_number(text) => "'{text}' isn't an obstacle's number, such as 3, or a list, such as 3,7"
    :fork(kind) => "a {kind else "tunnel or a ramp"} forks here; draw it one character thick"
    :two_crossings => "{explain(:fork(none))}, with no character in two crossings"
    :cut_by_ramp => "a tunnel has to run straight under the ramp and out on the other side"
    :clash(kind, other_kind) => "a {kind} and a {other_kind} cross here, so move them apart"
    :ring(kind) => "this {kind else "shape"} is a closed ring, with no way in"
    :too_short(kind) => {
      "a {kind else "tunnel or a ramp"} needs two characters, to show which way it runs"
    }
    :bent(kind) => "a {kind else "ramp"} bends here, but has to be straight"
    :no_letter => "a seesaw or long jump needs an S or an L, at the end where the dog enters"
    :second_letter(kind) => "a {kind} has a second letter here, but needs just one, at an end"
    :letter_inside(kind) => "a {kind} needs its letter at an end, where the dog enters"
    :off_middle(kind, letter) => {
      "a {kind}'s {letter} has to be the very middle of exactly one bar, as in -{letter}-"
    }
    :stray(label) => "{label} isn't beside an obstacle"
    :ambiguous(label, obstacles) => "{label} could belong to {obstacles.join(" or ")}"
    :unclear_side(label, obstacle) => "{label} doesn't show which side of {obstacle} to enter from"
    :wrong_end(label, obstacle) => "{label} is at the wrong end of {obstacle}"
    :repeated(number, earlier) => "{number} is already at {earlier.place()}"
    :missing(first, last) if first == last => "{first} is missing before this number"
    :missing(first, last) => "{first} to {last} are missing before this number"
    :no_numbers => "the map has no numbers"
    :no_way_in(number) => "another obstacle blocks the way into number {number}"
    :no_way_out(number) => "another obstacle blocks the way out of number {number}"
    :walled_off(number) => "the dog can't get from number {number} to number {number + 1}"
    :one_way(number, kind) => "number {number} is a {kind}, which can't be taken backwards"
  }
}
