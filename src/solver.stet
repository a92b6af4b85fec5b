// Chooses between the two simplex methods. Both only propose answers, and src/shares.stet checks
// them.
import big { Integer }
import ./equations { Equations }
import ./rough_simplex { RoughSimplex }
import ./exact_simplex { Proposal, ExactSimplex }

// Both give the same shares. Where several counts or points would show those, they may pick
// different ones.
pub type Method = floats_first | whole_numbers

// The exact method is slow to set up, so that waits until it's needed.
pub type Solver { rough: RoughSimplex?, exact: ExactSimplex? = none }

pub fn Solver.new(equations: Equations, whole: [Integer], method: Method) -> Solver {
  Solver { rough: if method is :floats_first { rough_simplex.of(equations, whole) } else { none } }
}

// Maximizes the total of `part` quickly. The answer may be wrong.
pub fn Solver.guess(edit self, part: [Int]) -> Proposal? {
  edit rough = @rough else return none
  rough.maximize(part)
}

// The same, for when the guess is no good. It takes what the solver was made with.
pub fn Solver.work_out(edit self, equations: Equations, whole: [Integer], part: [Int]) -> Proposal {
  var exact = @exact.take() else ExactSimplex(equations, whole)
  proposal = exact.maximize(part)
  @exact = exact
  proposal
}
