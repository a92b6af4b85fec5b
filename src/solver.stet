// Chooses between the two simplex methods. Both only propose answers, so each has to pass a check
// from src/shares.stet.
import big { Integer }
import ./equations { Equations }
import ./exact_simplex { ExactSimplex, Proposal }
import ./rough_simplex { RoughSimplex }

// Both give the same shares. Where several counts or points would show those, they may pick
// different ones.
pub type Method = floats_first | whole_numbers

// Whole numbers take up to a few seconds for this much work, which is the unknowns times the cube
// of the equations.
const max_small_work = 2e9

// The method for an answer whose counts or points are printed. A small set's come from whole
// numbers, so that they don't depend on how the floats are tuned.
pub fn method_for_printing(equations: Equations) -> Method {
  work = F64(equations.columns.size) * F64(equations.row_count).powi(3)
  if work <= max_small_work { :whole_numbers } else { :floats_first }
}

pub type Solver {
  equations: read Equations,
  whole: List<Integer>,
  rough: RoughSimplex?,
  exact: ExactSimplex? = none,  // It's slow to set up, so that waits until it's needed.
}

pub fn Solver.new(equations: Equations, take whole: List<Integer>, method: Method) -> Solver {
  rough = if method is :floats_first { rough_simplex.of(equations, whole) } else { none }
  Solver { equations, whole, rough }
}

// Maximizes the total of `part`, and returns what `check` makes of the proposal. The floats' guess
// comes first, if there is one. If `check` returns none for it, whole numbers take over.
pub inline fn Solver.maximize<T>(edit self, part: [Int], check: fn(take Proposal) -> T?) -> T {
  if take @guess(part) is some(guess) and take check(guess) is some(answer) { return answer }
  check(@work_out(part)) else panic("the exact method's answer passes its check")
}

fn Solver.guess(edit self, part: [Int]) -> Proposal? {
  edit rough = @rough else return none
  rough.maximize(part)
}

fn Solver.work_out(edit self, part: [Int]) -> Proposal {
  var exact = @exact.take() else ExactSimplex(@equations, @whole)
  proposal = exact.maximize(part)
  @exact = exact
  proposal
}
