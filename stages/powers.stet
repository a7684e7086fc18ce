// What the proofs need to know about powers of two, and so about ldexp and frexp.
//
// The prover follows rounding only through floats under 1e60, so most of these stop at 2^96.

import ./bounds { greatest_power, greatest_value, least_peak, least_power }

const limit = 96  // least_power and greatest_power have to change with this.

pub spec fn two_to(n: Int) -> F64 {
  opaque

  claim least_power <= result <= greatest_power

  if -limit <= n <= limit { power(n) } else { 1.0 }
}

pub proof fn ldexp_multiplies(x: F64, n: Int) {
  require 0.0 <= x <= F64.max_value() and -limit <= n <= limit
  claim x.ldexp(n) == x * two_to(n)
}

pub proof fn zero_stays_zero(x: F64, n: Int) {
  require x == 0.0 and -2300 <= n <= 2300
  claim x.ldexp(n) == 0.0

  // The prover can't follow ldexp past 2^1023, but it can try each power.
  prove every high in 1024..=2300 { (0.0).ldexp(high) == 0.0 and (-0.0).ldexp(high) == 0.0 }
}

pub proof fn powers_add(a: Int, b: Int) {
  require -limit <= a <= limit and -limit <= b <= limit and -limit <= a + b <= limit
  claim two_to(a) * two_to(b) == two_to(a + b)

  // The build tries every pair.
  prove is_addition_checked
  prove all_powers_add()
}

// This range holds an ordinary chart's highest value, and its canvas's height.
pub proof fn frexp_brackets(x: F64) {
  require least_peak <= x <= greatest_value

  spec exponent = x.frexp().1

  claim -29 <= exponent <= 60
  claim 0.4999999 <= x * two_to(-exponent) <= 1.0000001

  prove exponent == Int(x.bits() >> 52) - 1022
  prove two_to(exponent) == F64.from_bits(u64((1023 + exponent) << 52))
  prove two_to(exponent - 1) == F64.from_bits(u64((1022 + exponent) << 52))
  prove two_to(exponent - 1) <= x < two_to(exponent)
  powers_add(exponent, -exponent)
  powers_add(exponent - 1, -exponent)
  prove two_to(0) == 1.0 and two_to(-1) == 0.5
}

fn power(n: Int) -> F64 { (1.0).ldexp(n) }

const is_addition_checked: Bool = all_powers_add()

fn all_powers_add() -> Bool {
  claim result == every a in -limit..=limit {
    every b in -limit..=limit { power(a) * power(b) == power(a + b) }
  }

  for a in -limit..limit + 1 {
    for b in -limit..limit + 1 {
      if power(a) * power(b) != power(a + b) { return false }
    }
  }

  true
}
