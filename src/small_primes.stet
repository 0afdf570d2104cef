// The small primes, and trial division by them.
import big { Integer }
import ./sieve

// Any number can afford to be tried by the primes below this.
pub const quick_limit = 100

// The limit on trial division that README.md gives. Listing its primes takes a few milliseconds.
const full_limit = 1_000_000

// A product of this many of those primes fits in a word, so one pass over a number tries them all.
const primes_per_pass = 3

pub const quick = primes_below(quick_limit)

pub fn all() -> List<Int> { primes_below(full_limit) }

fn primes_below(limit: Int) -> List<Int> {
  least_factors = sieve.least_factors_up_to(limit)
  List.filled_by(limit, n => n).filter(n => n >= 2 and least_factors[n] == 0)
}

// Returns the position of the first of some small primes that divides a positive number. They have
// to be in order, and those past the number's square root aren't tried.
pub fn find_factor(n: Integer, primes: [Int]) -> Int? {
  word = n.magnitude.to_u64()
  end = if word is some(value) {
    primes.partition_point(p => u64(p * p) <= value)
  } else {
    primes.size
  }

  // The compiler overlaps this loop's passes, which halves its time, so measure any change to it.
  for batch in primes[..end].chunks(primes_per_pass) {
    rest = word else remainder(n, batch)
    if batch.first_where(p => rest % u64(p) == 0) is some(factor) {
      return primes.partition_point(p => p < factor)
    }
  }

  none
}

// Returns a positive number modulo the product of a few primes.
fn remainder(n: Integer, batch: [Int]) -> u64 {
  var product: u64 = 1, carry: u64 = 0
  for p in batch { product *= u64(p) }
  for _, limb in reverse n.magnitude.limbs { carry = carry.div_wide(limb, product).1 }
  carry
}
