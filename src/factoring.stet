// Finds the primes that divide a number, by trial division and then Pollard's rho method.
import big { Integer }
import ./euclid { divides_exactly, exact_quotient }
import ./primes { is_probable_prime }
import ./small_primes

// The rho method takes one greatest common divisor for this many of its steps.
const steps_per_gcd = 128

// Returns the distinct primes that divide any of some positive numbers, smallest first. Returns
// none if what trial division leaves of one is a composite that doesn't fit in a word.
pub fn primes_of(numbers: [Integer]) -> List<Integer>? {
  candidates = small_primes.all()
  var found = List<Integer>()
  for number in numbers {
    rest = divide_out(candidates, number, edit found)
    if rest.magnitude.to_u64() is some(word) {
      split(word, edit found)
    } else if is_probable_prime(rest) {
      found.push(rest)
    } else {
      return none
    }
  }

  found.sort_with((a, b) => a.compare(b) < 0)
  found.dedup()
  found
}

// Returns how many times a prime divides a positive number, and what's left.
pub fn without_prime(n: Integer, prime: Integer) -> (Int, Integer) {
  var times = 0, rest = copy n
  while divides_exactly(prime, rest) {
    rest = exact_quotient(rest, prime)
    times += 1
  }

  (times, rest)
}

// Adds the small primes that divide `n` to `found`, and returns what's left. It stops early if
// that's a prime or 1.
fn divide_out(candidates: [Int], n: Integer, edit found: List<Integer>) -> Integer {
  var rest = n, untried = candidates
  while small_primes.find_factor(rest, untried) is some(at) {
    prime = Integer.from_int(untried[at])
    rest = without_prime(rest, prime).1
    found.push(prime)
    untried = untried[at + 1..]
  }

  rest
}

// Adds the primes of a number that trial division has left.
fn split(n: u64, edit found: List<Integer>) {
  if n == 1 { return }
  whole = Integer.from_i128(n)
  if is_probable_prime(whole) { return found.push(whole) }

  var increment: u64 = 1
  loop {
    if rho_divisor(n, increment) is some(divisor) {
      split(divisor, edit found)
      return split(n / divisor, edit found)
    }

    increment += 1
  }
}

// Follows x² + increment modulo a composite until it repeats modulo one of the factors. Returns
// none if it repeats modulo all of them within the same batch of steps.
fn rho_divisor(n: u64, increment: u64) -> u64? {
  var slow: u64 = 2, fast: u64 = 2, gaps: u64 = 1
  while gaps.gcd(n) == 1 {
    for _ in 0..steps_per_gcd {
      slow = rho_step(slow, increment, n)
      fast = rho_step(rho_step(fast, increment, n), increment, n)
      gaps = product_modulo(gaps, max(slow, fast) - min(slow, fast), n)
    }
  }

  if gaps == 0 { none } else { gaps.gcd(n) }
}

fn rho_step(x: u64, increment: u64, n: u64) -> u64 {
  u64((i128(product_modulo(x, x, n)) + increment) % n)
}

fn product_modulo(a: u64, b: u64, n: u64) -> u64 { a.mul_high(b).div_wide(a *% b, n).1 }
