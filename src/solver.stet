// Finds values for some yes-or-no variables that meet a list of clauses. The caller guesses one
// value at a time. A guess that leads to a conflict teaches the solver a new clause, so the same
// mistake isn't made twice. This is conflict-driven clause learning.

// Says that a variable has this value. A *clause* is a list of these, of which one has to hold.
pub data Literal { variable: Size, value: Bool = true }

pub fn Literal.negated(self) -> Literal { Literal { ..self, value: not @value } }

fn Literal.index(self) -> Size {
  2 * @variable + if @value { 1 } else { 0 }
}

// No values meet all of the clauses.
pub data Unsatisfiable {}

// `depth` counts the guesses that had been made. `reason` is the clause that forced the value.
data Assignment { value: Bool, depth: Size, reason: Size? }

pub type Solver {
  clauses: List<List<Literal>> = [],
  // For each literal, the clauses that it's in.
  clauses_with: List<List<Size>>,
  assignments: List<Assignment?>,
  // The literals that hold, oldest first.
  trail: List<Literal> = [],
  // The clauses that may now force a value, or be broken.
  unchecked: List<Size> = [],
  depth: Size = 0,
  // How many literals have been looked at.
  pub readonly effort: Int = 0,
}

pub fn Solver.new(variable_count: Size) -> Solver {
  Solver {
    clauses_with: List.filled(2 * variable_count, List<Size>()),
    assignments: List.filled(variable_count, none),
  }
}

pub fn Solver.holds(self, literal: Literal) -> Bool {
  @assignments[literal.variable]?.value == literal.value
}

// This also forgets the guesses.
pub fn Solver.add(edit self, clause: [Literal]) {
  @forget_guesses()
  @store(Set.of(clause).keys())
  _ = @propagate()
}

// Makes a literal hold, unless its variable already has a value. Returns false if that led to a
// conflict, which takes back this guess and perhaps earlier ones.
pub fn Solver.guess(edit self, literal: Literal) -> Bool {
  @effort += 1
  if @assignments[literal.variable] is not none { return true }
  @depth += 1
  @assign(literal, none)
  @propagate()
}

pub fn Solver.forget_guesses(edit self) { @back_to(0) }

fn Solver.store(edit self, take clause: List<Literal>) {
  for literal in clause { @clauses_with[literal.index()].push(@clauses.size) }
  @unchecked.push(@clauses.size)
  @clauses.push(clause)
}

fn Solver.assign(edit self, literal: Literal, reason: Size?) {
  @assignments[literal.variable] = Assignment { value: literal.value, depth: @depth, reason }
  @trail.push(literal)
  @unchecked.extend(@clauses_with[literal.negated().index()])
}

fn Solver.assignment(self, literal: Literal) -> Assignment {
  @assignments[literal.variable] else panic("the variable has a value")
}

fn Solver.back_to(edit self, depth: Size) {
  while @trail.last() is some(last) and @assignment(last).depth > depth {
    @assignments[last.variable] = none
    _ = @trail.pop()
  }

  @depth = depth
}

// Assigns every value that the clauses force. Returns false if there was a conflict on the way.
fn Solver.propagate(edit self) -> Bool {
  var had_conflict = false
  while @unchecked.pop() is some(at) {
    @effort += @clauses[at].size
    match @clauses[at].filter(literal => not @holds(literal.negated())) {
      [] => {
        @learn_from(at)
        had_conflict = true
      }
      [only] if not @holds(only) => @assign(only, at)
      else => {}
    }
  }

  not had_conflict
}

// Replaces a broken clause's literals by their reasons, until only one dates from the last guess.
// Then goes back to where the new clause forces that one.
fn Solver.learn_from(edit self, broken: Size) {
  if @depth == 0 { fail Unsatisfiable {} }
  var blamed = Set.of(@clauses[broken])
  for literal in reverse @trail {
    if not blamed.has(literal.negated()) { continue }
    @effort += blamed.size
    if blamed.count(other => @assignment(other).depth == @depth) == 1 { break }
    reason = @assignment(literal).reason else panic("a guess comes before all that it forces")
    _ = blamed.swap_remove(literal.negated())
    blamed.extend(@clauses[reason].filter(other => other != literal))
  }

  blamed.retain(literal => @assignment(literal).depth > 0)
  depths = blamed.map(literal => @assignment(literal).depth)
  @back_to(depths.filter(depth => depth < @depth).max() else 0)
  @unchecked.clear()
  @store(blamed.keys())
}
