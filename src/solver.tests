import random

const variable_count = 9

fn random_literal(edit rng: random.Rng) -> Literal {
  Literal { variable: rng.below(variable_count), value: rng.below(2) == 0 }
}

// Some guesses are made before all of the clauses are in.
fn solve(clauses: [List<Literal>], edit rng: random.Rng) -> List<Bool> {
  var solver = Solver(variable_count)
  for clause in clauses {
    solver.add(clause)
    for _ in 0..rng.below(3) { _ = solver.guess(random_literal(edit rng)) }
  }

  literals = List.filled_by(variable_count, variable => Literal { variable })
  while not literals.all(literal => solver.guess(literal)) {}
  literals.map(literal => solver.holds(literal))
}

fn meets(values: [Bool], clauses: [List<Literal>]) -> Bool {
  clauses.all(clause => clause.any(literal => values[literal.variable] == literal.value))
}

test "values are found just when there are some that meet the clauses" {
  all_values = List.filled_by(1 << variable_count, bits => {
    List.filled_by(variable_count, variable => (bits >> variable) % 2 == 1)
  })

  var solved = 0
  for seed in 0..500 {
    var rng = random.new(u64(seed))
    clauses = List.filled_by(38, _ => List.filled_by(3, _ => random_literal(edit rng)))
    found = solve(clauses, edit rng) catch _ {
      expect not all_values.any(values => meets(values, clauses))
      continue
    }

    expect meets(found, clauses)
    solved += 1
  }

  expect 100 < solved < 400
}

test "a bad guess is remembered" {
  (a, b) = (Literal { variable: 0 }, Literal { variable: 1 })
  var solver = Solver(2)
  solver.add([a.negated(), b])
  solver.add([a.negated(), b.negated()])
  expect not solver.guess(a)
  solver.forget_guesses()
  expect solver.holds(a.negated()) and not solver.holds(b) and not solver.holds(b.negated())
}
