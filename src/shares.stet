// Finds the least and the greatest share that some unknowns can have, and checks each answer.
import big { Integer }
import ./equations {
  Equations, Quotient, big_weighted_sum, dot, excess, value_at, values_of, weighted_sum,
}
import ./exact_simplex { Proposal }
import ./fraction { Fraction, divide_exactly, gcd }
import ./solver { Method, Solver }

// `whole` has a weight for each unknown that the shares are of, such as 1 for each tile, or else
// its area. It's 0 for the rest.
pub type Shares {
  pub readonly equations: read Equations,
  pub readonly whole: List<Integer>,
  solver: Solver,
}
  claim @whole.size == @equations.columns.size

// Either some solution has some of `whole`, or these points for each row show that none has.
pub type Outcome = solvable(Shares) | unsolvable(List<Integer>)

pub spec fn has_none(equations: Equations, whole: [Int]) -> Bool {
  every counts: List<Integer> {
    if equations.balance(counts) { dot(whole, counts) <= 0 }
  }
}

// `whole` is 1 or 0 for each unknown.
pub fn of(equations: Equations, whole: [Int], method: Method = :floats_first) -> Outcome {
  from equations
  require whole.size == equations.columns.size
  claim if result is :unsolvable(_) { has_none(equations, whole) }
  claim if result is :unsolvable(points) {
    points.size == equations.row_count
      and every j, column in equations.columns { whole[j] <= dot(column, points) }
  }

  claim if result is :solvable(shares) {
    shares.equations == equations and values_of(shares.whole) == whole
  }

  weights = whole.map(weight => Integer.from_int(weight))
  var proposer = Solver(equations, weights, method)
  match take proposer.maximize(whole, proposal => checked_solvability(equations, whole, proposal)) {
    :solvable => :solvable(Shares { equations, whole: weights, solver: proposer })
    :unsolvable(points) => :unsolvable(points)
  }
}

type Solvability = solvable | unsolvable(List<Integer>)

// Returns none unless the counts are a solution with some of `whole`, or the points show that no
// solution has any.
fn checked_solvability(equations: Equations, whole: [Int], proposal: Proposal) -> Solvability? {
  if weighted_sum(whole, proposal.counts).sign() > 0 {
    return if equations.are_solved_by(proposal.counts) { :solvable } else { none }
  }

  points = lowest_terms(proposal.points)
  if shows_none(equations, whole, points) { :unsolvable(points) } else { none }
}

fn check_has_none(equations: Equations, part: [Int], points: [Integer]) {
  require part.size == equations.columns.size, points.size == equations.row_count
  claim has_none(equations, part)
  claim every j, column in equations.columns { part[j] <= dot(column, points) }

  if not shows_none(equations, part, points) { panic("the solver's points hold") }
}

fn shows_none(equations: Equations, part: [Int], points: [Integer]) -> Bool {
  nothing = Quotient { numerator: Integer.from_int(0), denominator: Integer.from_int(1) }
  equations.are_capped_by(points, part, List.filled(part.size, nothing.numerator), nothing)
}

// One solution has some of each unknown from `first` on.
pub spec fn can_use_all(equations: Equations, first: Int) -> Bool {
  any counts: List<Integer> {
    equations.balance(counts) and every j, count in counts { j < first or count.value() > 0 }
  }
}

// Of the unknowns from `first` on, returns one that's in no solution, if there is one.
pub fn find_unusable(equations: Equations, first: Size) -> Size? {
  claim if result is some(unknown) {
    first <= unknown < equations.columns.size and every counts: List<Integer> {
      if equations.balance(counts) { counts[unknown].value() == 0 }
    }
  }

  claim if result is none { can_use_all(equations, first) }

  // One more unknown stands for one each of them all, so that one question settles it.
  count = equations.columns.size
  chosen = equations.columns[first..]
  one_of_each = List.filled_by(equations.row_count, row => chosen.sum(column => column[row]))
  extended = Equations { ..equations, columns: equations.columns + [one_of_each] }
  extra = List.filled(count, 0) + [1]
  match take of(extended, extra) {
    :unsolvable(points) => {
      found = chosen.find_where(column => weighted_sum(column, points).sign() > 0)
      unknown = first + (found else panic("their total has points"))
      only = List.filled_by(count, j => Int(j == unknown))
      check_has_none(equations, only, points)
      prove every counts: List<Integer> { dot(only, counts) == value_at(counts, unknown) } by {
        one_weight_picks_one(only, unknown, counts)
      }

      unknown
    }
    :solvable(solvable) => {
      var shares = solvable
      found = shares.maximize(extra).counts
      counts =
        List.filled_by(count, j => if j < first { found[j] } else { found[j].add(found[count]) })
      has_each = counts[first..].all(each => each.sign() > 0)
      if not has_each or not equations.are_solved_by(counts) { panic("one solution has them all") }
      none
    }
  }
}

// No weight may be negative, and some solution has to have some of `whole`.
pub fn by_weight(equations: Equations, whole: [Integer]) -> Shares {
  from equations
  require whole.size == equations.columns.size
  claim result.equations == equations and result.whole == whole

  Shares { equations, whole, solver: Solver(equations, whole, :floats_first) }
}

// Divides the numbers by all that they have in common.
pub fn lowest_terms(numbers: [Integer]) -> List<Integer> {
  claim result.size == numbers.size
  claim any factor: Integer {
    factor.value() > 0
      and every i, number in numbers { number.value() == result[i].value() * factor.value() }
  }

  var common = Integer.from_int(0)
  for number in numbers { common = gcd(common, number) }
  factor = if common.is_zero() { Integer.from_int(1) } else { common }
  numbers.map(number => divide_exactly(number, factor))
}

// One end of a range, with counts that reach it.
pub data Extreme { share: Fraction, counts: List<Integer> }

// Positive if `part` has more than that share of `whole` in these counts, and negative if less.
pub spec fn above(part: [Int], whole: [Int], counts: [Integer], share: Fraction) -> Int {
  share.denominator.value() * dot(part, counts) - share.numerator.value() * dot(whole, counts)
}

pub spec fn is_reached(equations: Equations, part: [Int], whole: [Int], extreme: Extreme) -> Bool {
  equations.balance(extreme.counts)
    and dot(whole, extreme.counts) > 0
    and above(part, whole, extreme.counts, extreme.share) == 0
}

pub data Range { low: Fraction, high: Fraction }

// No solution gives `part` a share outside the range.
pub spec fn Range.bounds(self, equations: Equations, part: [Int], whole: [Int]) -> Bool {
  every counts: List<Integer> {
    if equations.balance(counts) {
      above(part, whole, counts, @low) >= 0 and above(part, whole, counts, @high) <= 0
    }
  }
}

// Both ends are reached, too.
pub spec fn Range.is_exact(self, equations: Equations, part: [Int], whole: [Int]) -> Bool {
  @bounds(equations, part, whole)
    and any end: Extreme {
      end.share == @low and is_reached(equations, part, whole, end)
    }
    and any end: Extreme {
      end.share == @high and is_reached(equations, part, whole, end)
    }
}

pub data Extremes { least: Extreme, greatest: Extreme }

pub fn Extremes.range(self) -> Range { Range { low: @least.share, high: @greatest.share } }

// `part` is 1 for some of the unknowns in `whole`, and 0 for the rest.
pub fn Shares.extremes(edit self, part: [Int]) -> Extremes {
  require part.size == @whole.size
  claim @equations == old @equations and @whole == old @whole
  claim result.range().is_exact(@equations, part, values_of(@whole))
  claim is_reached(@equations, part, values_of(@whole), result.least)
  claim is_reached(@equations, part, values_of(@whole), result.greatest)

  // The least goes first, since it's usually zero, as it is in the last answer.
  negated = part.map(weight => -weight)
  least = @maximize(negated)
  greatest = @maximize(part)
  prove every counts: List<Integer> { dot(negated, counts) == -dot(part, counts) } by {
    negation_negates(part, negated, counts)
  }

  Extremes { least: Extreme { share: least.share.neg(), counts: least.counts }, greatest }
}

fn Shares.maximize(edit self, part: [Int]) -> Extreme {
  require part.size == @whole.size
  claim @equations == old @equations and @whole == old @whole
  claim is_reached(@equations, part, values_of(@whole), result)
  claim every counts: List<Integer> {
    if @equations.balance(counts) { above(part, values_of(@whole), counts, result.share) <= 0 }
  }

  @solver.maximize(part, proposal => checked_maximum(@equations, part, @whole, proposal))
}

// Returns none unless the counts are a solution, and the points show that none is better.
fn checked_maximum(
  equations: Equations,
  part: [Int],
  whole: [Integer],
  take proposal: Proposal,
) -> Extreme? {
  require part.size == whole.size
  claim if result is some(best) { is_reached(equations, part, values_of(whole), best) }
  claim if result is some(best) {
    every counts: List<Integer> {
      if equations.balance(counts) { above(part, values_of(whole), counts, best.share) <= 0 }
    }
  }

  if not equations.are_solved_by(proposal.counts) { return none }
  best = Quotient {
    numerator: weighted_sum(part, proposal.counts),
    denominator: big_weighted_sum(whole, proposal.counts),
  }

  if best.denominator.sign() <= 0 { return none }
  if not equations.are_capped_by(proposal.points, part, whole, best) { return none }

  share = Fraction(best.numerator, best.denominator)
  prove every counts: List<Integer> {
    if excess(part, values_of(whole), counts, best) <= 0 {
      above(part, values_of(whole), counts, share) <= 0
    }
  } by {
    reducing_keeps_the_cap(best, share, dot(part, counts), dot(values_of(whole), counts))
  }

  Extreme { share, counts: proposal.counts }
}

proof fn negation_negates(part: [Int], negated: [Int], counts: [Integer]) {
  require negated.size == part.size, every i in 0..part.size { negated[i] == -part[i] }
  claim dot(negated, counts) == -dot(part, counts)
}

proof fn one_weight_picks_one(only: [Int], unknown: Int, counts: [Integer]) {
  require 0 <= unknown < only.size, every j, weight in only { weight == Int(j == unknown) }
  claim dot(only, counts) == value_at(counts, unknown)

  sum_differs_at(range_list(0, only.size), unknown, j => only[j] * value_at(counts, j), _ => 0)
}

proof fn reducing_keeps_the_cap(cap: Quotient, reduced: Fraction, part: Int, whole: Int) {
  require cap.denominator.value() > 0
  require reduced.numerator.value() * cap.denominator.value()
    == cap.numerator.value() * reduced.denominator.value()
  require cap.denominator.value() * part <= cap.numerator.value() * whole
  claim reduced.denominator.value() * part <= reduced.numerator.value() * whole
}
