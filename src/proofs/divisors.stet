part of divisors

// Like `are_factors_of`, but the divisors of `rest` are still to be accounted for.
spec fn are_factors_but_for(factors: [u32], number: Int, rest: Int) -> Bool {
  divides(rest, number)
    and (every factor in factors { factor >= 2 and divides(factor, number) })
    and every divisor in 2..=number {
      if divides(divisor, number) {
        divides(divisor, rest) or any factor in factors { divides(factor, divisor) }
      }
    }
}

spec fn has_no_divisor_below(number: Int, limit: Int) -> Bool {
  every divisor in 2..limit { not divides(divisor, number) }
}

proof fn multiple(divisor: Int, times: Int, number: Int) {
  require divisor > 0, times >= 0, number == times * divisor
  claim divides(divisor, number)

  division_is_unique(number, divisor, times, 0)
}

proof fn divides_in_turn(a: Int, b: Int, c: Int) {
  require c >= 0, divides(a, b), divides(b, c)
  claim divides(a, c)

  prove c == c / b * b and b == b / a * a

  multiple(a, c / b * (b / a), c)
}

// Euclid's lemma. His algorithm finds a smaller `times` with the same property, until it's 0.
pub proof fn cancel_coprime(times: Int, a: Int, b: Int) {
  require times >= 0, a >= 0, are_coprime(a, b), divides(b, times * a)
  decreases times
  claim divides(b, times)

  quotient = times * a / b
  prove times * a == quotient * b
  if times >= b {
    multiple(b, quotient - a, (times - b) * a)
    cancel_coprime(times - b, a, b)
    multiple(b, (times - b) / b + 1, times)
  } else if times > 0 {
    (whole, left) = (b / times, b % times)
    prove left * a == (a - whole * quotient) * b
    multiple(b, a - whole * quotient, left * a)
    cancel_coprime(left, a, b)
    prove left == 0 and whole >= 2 and b == whole * times
    prove a == quotient * whole
    multiple(whole, quotient, a)
    multiple(whole, times, b)
  }
}

proof fn add_factor(factors: [u32], number: Int, rest: Int, factor: u32) {
  require number > 0, factor >= 2, divides(factor, rest), are_factors_but_for(factors, number, rest)
  claim are_factors_but_for(factors + [factor], number, rest)

  divides_in_turn(factor, rest, number)
}

// The least divisor of `rest` is a prime, so what it doesn't divide is coprime to it.
proof fn divide_rest(factors: [u32], number: Int, rest: Int, least: u32) {
  require number > 0, least >= 2, divides(least, rest), has_no_divisor_below(rest, least)
  require factors.has(least), are_factors_but_for(factors, number, rest)
  claim are_factors_but_for(factors, number, rest / least)
  claim has_no_divisor_below(rest / least, least)

  smaller = rest / least
  multiple(smaller, least, rest)
  divides_in_turn(smaller, rest, number)
  prove every divisor in 2..Int(least) { not divides(divisor, smaller) } by {
    if divides(divisor, smaller) { divides_in_turn(divisor, smaller, rest) }
  }

  prove every divisor in 2..=number {
    if divides(divisor, rest) and not divides(least, divisor) { divides(divisor, smaller) }
  } by {
    prove every common in 2..=divisor {
      not (divides(common, least) and divides(common, divisor))
    } by {
      if divides(common, least) { divides_in_turn(common, least, rest) }
    }

    cancel_coprime(smaller, least, divisor)
  }
}

proof fn rest_is_prime(rest: Int, candidate: Int) {
  require rest > 1,
    candidate >= 2,
    candidate * candidate > rest,
    has_no_divisor_below(rest, candidate)
  claim has_no_divisor_below(rest, rest)

  prove every divisor in 2..rest { not divides(divisor, rest) } by {
    if divides(divisor, rest) {
      other = rest / divisor
      multiple(other, divisor, rest)
      prove 2 <= other < candidate
    }
  }
}

// To learn whether two numbers are coprime, it's enough to try the factors of one.
pub proof fn factors_decide_coprime(factors: [u32], a: Int, b: Int) {
  require a >= 0, b > 0, are_factors_of(factors, b)
  claim are_coprime(a, b) == every factor in factors { a % factor != 0 }

  if every factor in factors { a % factor != 0 } {
    prove every divisor in 2..=b { not (divides(divisor, a) and divides(divisor, b)) } by {
      if divides(divisor, a) {
        prove every factor in factors { not divides(factor, divisor) } by {
          if divides(factor, divisor) { divides_in_turn(factor, divisor, a) }
        }
      }
    }
  } else {
    prove every factor in factors { factor <= b }
  }
}
