// Solves square equations exactly, given a way to solve them roughly in floats.
//
// Each rough answer gives some more bits, and what it leaves over is worked out exactly and solved
// for in turn. Once there are enough bits, only one list of small fractions is that near.
import big { Integer }

// A float holds one of these exactly.
pub type Factor = Int where -(1 << 53) <= it <= 1 << 53

// One unknown's factor in an equation.
pub data Term { unknown: Size, factor: Factor }

pub data Solution { numerators: List<Integer>, denominator: Integer }

// A rough answer has to be right to this many bits.
const step_bits = 20

// So many steps' bits are gathered in an i128, since big numbers are slow.
const steps_per_round = 4

// The most that the bits so far are off by, in their last place, while the rough answers are good.
const error_bits = 12
const max_error = 1 << error_bits

// `roughly` takes a total for each equation, and returns the unknowns. The result is none if it's
// too rough.
pub fn solve(equations: [List<Term>], totals: [Int], roughly: fn([F64]) -> List<F64>) -> Solution? {
  // The determinant is no more than the product of the equations' sizes, and nor is the
  // denominator.
  size_bits = equations.map(terms => {
    Integer.from_i128(terms.sum(term => i128(term.factor.abs()))).magnitude.bit_length()
  })

  spare_bits = (size_bits.max() else 0) + 2 * error_bits
  enough_bits = 2 * size_bits.sum() + spare_bits

  var left_over = totals.map(total => i128(total))
  var scaled = List.filled(totals.size, Integer.from_int(0)), bits: Size = 0
  while bits < enough_bits {
    var gathered = List.filled(totals.size, i128(0))
    for _ in 0..steps_per_round {
      digits = try next_digits(roughly(left_over.map(total => F64(total))))
      for i, terms in equations {
        explained = terms.sum(term => i128(term.factor) * digits[term.unknown])
        left_over[i] = left_over[i] * (1 << step_bits) - explained
        limit = i128(max_error) << size_bits[i]
        if not (-limit <= left_over[i] <= limit) { return none }
        gathered[i] = gathered[i] * (1 << step_bits) + digits[i]
      }
    }

    bits += step_bits * steps_per_round
    for i, edit value in scaled {
      value = value.shl(step_bits * steps_per_round).add(Integer.from_i128(gathered[i]))
    }

    if nearest_fractions(scaled, bits, (bits - spare_bits) / 2) is some(solution) {
      return solution
    }
  }

  none
}

// A float has no more bits to give of a number that's beyond these.
fn next_digits(rough: [F64]) -> List<Int>? {
  var digits = List<Int>()
  for value in rough {
    digits.push(try (value * F64(1 << step_bits)).to_int(-(1 << 52), 1 << 52))
  }

  digits
}

// Returns the fractions that are nearly `scaled` / 2^`bits`, if their denominator is short enough.
fn nearest_fractions(scaled: [Integer], bits: Size, denominator_bits: Int) -> Solution? {
  var denominator = Integer.from_int(1)
  for value in scaled {
    if value.is_zero() { continue }
    error = denominator.mul_int(max_error)
    denominator = denominator.mul(least_multiplier(value.mul(denominator), bits, error))
    if denominator.magnitude.bit_length() > denominator_bits { return none }
  }

  numerators = scaled.map(value => value.mul(denominator).shr(bits - 1).add_int(1).shr(1))
  Solution { numerators, denominator }
}

// Returns what makes `value` / 2^`bits` a whole number, given that `value` may be off by `error`.
// It's a denominator of the continued fraction, from Euclid's algorithm.
fn least_multiplier(value: Integer, bits: Size, error: Integer) -> Integer {
  var miss = value.magnitude.low_bits(bits).to_integer(), multiplier = Integer.from_int(1)
  var earlier_miss = multiplier.shl(bits), earlier_multiplier = Integer.from_int(0)
  while miss.compare(error.mul(multiplier)) > 0 {
    division = earlier_miss.div_rem_truncated(miss) else panic("the miss is above zero")
    earlier_miss = replace(edit miss, division.remainder)
    next = multiplier.mul(division.quotient).add(earlier_multiplier)
    earlier_multiplier = replace(edit multiplier, next)
  }

  multiplier
}
