part of divisors

// Like `are_factors_of`, but the divisors of `rest` are still to be accounted for.
spec fn are_factors_but_for(factors: [u32], number: Int, rest: Int) -> Bool {
  divides(rest, number)
    and (every factor in factors { factor >= 2 and divides(factor, number) })
    and every divisor in 2..=number {
      if divides(divisor, number) {
        divides(divisor, rest) or any factor in factors { divides(factor, divisor) }
      }
    }
}

spec fn has_no_divisor_below(number: Int, limit: Int) -> Bool {
  every divisor in 2..limit { not divides(divisor, number) }
}

proof fn multiple(divisor: Int, times: Int, number: Int) {
  require divisor > 0, times >= 0, number == times * divisor
  claim divides(divisor, number)
}

// Euclid's lemma. His algorithm finds a smaller `times` with the same property, until it's 0.
pub proof fn cancel_coprime(times: Int, a: Int, b: Int) {
  require times >= 0, a >= 0, are_coprime(a, b), divides(b, times * a)
  decreases times
  claim divides(b, times)

  quotient = times * a / b
  if times >= b {
    cancel_coprime(times - b, a, b)
  } else if times > 0 {
    (whole, left) = (b / times, b % times)
    cancel_coprime(left, a, b)
    multiple(whole, quotient, a)
  }
}

// The least divisor of `rest` is a prime, so what it doesn't divide is coprime to it.
proof fn divide_rest(factors: [u32], number: Int, rest: Int, least: u32) {
  require number > 0, least >= 2, divides(least, rest), has_no_divisor_below(rest, least)
  require factors.has(least), are_factors_but_for(factors, number, rest)
  claim are_factors_but_for(factors, number, rest / least)
  claim has_no_divisor_below(rest / least, least)

  smaller = rest / least

  prove every divisor in 2..=number {
    if divides(divisor, rest) and not divides(least, divisor) { divides(divisor, smaller) }
  } by {
    cancel_coprime(smaller, least, divisor)
  }
}

proof fn rest_is_prime(rest: Int, candidate: Int) {
  require rest > 1,
    candidate >= 2,
    candidate * candidate > rest,
    has_no_divisor_below(rest, candidate)
  claim has_no_divisor_below(rest, rest)

  prove every divisor in 2..rest { not divides(divisor, rest) } by {
    if divides(divisor, rest) {
      other = rest / divisor
      multiple(other, divisor, rest)
    }
  }
}

// To learn whether two numbers are coprime, it's enough to try the factors of one.
pub proof fn factors_decide_coprime(factors: [u32], a: Int, b: Int) {
  require a >= 0, b > 0, are_factors_of(factors, b)
  claim are_coprime(a, b) == every factor in factors { a % factor != 0 }
}
