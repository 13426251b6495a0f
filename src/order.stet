// Puts a map's numbers in order, and finds those that are missing or repeated.
import ./problems { BadMap, Problem, fail_if_any }
import ./sheet { Label }

pub spec fn is_typed(number: Int, labels: [Label]) -> Bool {
  any label in labels {
    any typed in label.numbers { typed == number }
  }
}

// The numbers run from 1, with none left out or repeated.
pub spec fn counts_up(labels: [Label]) -> Bool {
  is_typed(1, labels) and every at, label in labels {
    every place, number in label.numbers {
      (number == 1 or is_typed(number - 1, labels))
        and not label.numbers[..place].has(number)
        and every earlier in 0..at { not labels[earlier].numbers.has(number) }
    }
  }
}

// Returns the position of the label that has number 1, then of the one that has 2, and so on.
pub fn running_order(labels: [Label]) -> List<Size> {
  claim if succeeds {
    every at in 0..labels.size {
      every number in labels[at].numbers { number <= result.size and result[number - 1] == at }
    }
  }

  claim if succeeds {
    every at in 0..result.size { is_typed(at + 1, labels) }
  }

  claim if counts_up(labels) { succeeds }

  var positions = Map<Int, Size>(), problems = List<Problem>()
  for done, label in labels {
    invariant every number, at in positions { at < done and labels[at].numbers.has(number) }
    invariant if counts_up(labels) { problems.is_empty() }
    invariant if problems.is_empty() {
      every at in 0..done {
        every number in labels[at].numbers { positions.get(number) == at }
      }
    }

    for place, number in label.numbers {
      invariant every known, at in positions {
        at < done and labels[at].numbers.has(known)
          or at == done and label.numbers[..place].has(known)
      }

      if positions.get(number) is some(earlier) {
        problems.push(Problem {
          cell: label.start,
          mistake: :repeated(number, labels[earlier].start),
        })
      } else {
        positions[number] = done
      }
    }
  }

  highest = positions.keys().max()
    else fail BadMap { problems: [Problem { cell: none, mistake: :no_numbers }] }
  fail_if_any(problems + gaps(labels, positions))
  List.filled_by(highest, at => positions[at + 1])
}

// Reports each run of numbers that's left out, at the number that follows it.
fn gaps(labels: [Label], positions: Map<Int, Size>) -> List<Problem> {
  claim if every number, _ in positions {
    number == 1 or number > 1 and positions.has(number - 1)
  } {
    result.is_empty()
  }

  var problems = List<Problem>(), previous = 0
  for number in positions.keys().sorted() {
    if number - 1 > previous {
      problems.push(Problem {
        cell: labels[positions[number]].start,
        mistake: :missing(previous + 1, number - 1),
      })
    }

    previous = number
  }

  problems
}
