// Substitutes into long formulas. Each answer has to be right, and come within its time.
import ./shared { Formula, WrongAnswer, equation_of, within }

// The coefficients of x, y, z and 1.
fn linear(row: [Int; 4]) -> Formula {
  equation_of([[row[0], 1, 0, 0], [row[1], 0, 1, 0], [row[2], 0, 0, 1], [row[3], 0, 0, 0]])
}

fn check_new_coordinates() {
  formula = linear([1, 1, 1, 1]).pow(28)
  replacements = Map<Text, Formula>.of_pairs([
    ("x", linear([1, 2, 2, 1])),
    ("y", linear([2, 1, -2, 1])),
    ("z", linear([2, -2, 1, 1])),
  ])

  problem = "a change of coordinates"
  found = within(10s, problem, () => formula.substitute(replacements))
  if found.terms.size != 4495 or found != linear([5, 1, 1, 4]).pow(28) {
    fail WrongAnswer { problem }
  }
}

fn main() { check_new_coordinates() }
