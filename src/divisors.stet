// The arithmetic behind double hashing, whose step mustn't share a factor with the table's size.
import ./experiment { SlotCount }

part proofs/divisors

pub spec fn divides(divisor: Int, number: Int) -> Bool { divisor > 0 and number % divisor == 0 }

pub spec fn are_coprime(a: Int, b: Int) -> Bool {
  every divisor in 2..=b { not (divides(divisor, a) and divides(divisor, b)) }
}

// Whether these divide the number, and every divisor of it but 1 is a multiple of one of them.
pub spec fn are_factors_of(factors: [u32], number: Int) -> Bool {
  are_factors_but_for(factors, number, 1)
}

pub fn prime_factors(number: SlotCount) -> List<u32> {
  claim are_factors_of(result, number)

  var factors = List<u32>(), rest: Int = number, candidate = 2
  while candidate * candidate <= rest {
    // The smaller factors have been divided out, so a candidate that divides the rest is a prime.
    invariant has_no_divisor_below(rest, candidate) and are_factors_but_for(factors, number, rest)

    if rest % candidate == 0 { factors.push(u32(candidate)) }
    while rest % candidate == 0 {
      proof divide_rest(factors, number, rest, u32(candidate))
      rest /= candidate
    }

    candidate += 1
  }

  if rest > 1 {
    proof rest_is_prime(rest, candidate)
    factors.push(u32(rest))
  }

  factors
}
