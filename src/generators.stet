// Splits a class group into cyclic factors, one Sylow subgroup at a time. What's found here is only
// a proposal until the module `groups` has checked it.
import ./census { Census }
import ./classes { Class }
import ./words

pub data Generator { class: Class, order: Int }

pub spec fn are_of(generators: [Generator], discriminant: Int) -> Bool {
  every generator in generators { generator.class.exact_discriminant() == discriminant }
}

// The classes whose orders are powers of one prime. `exponent` is the largest of those orders.
data Sylow { prime: Int, size: Int, exponent: Int, spanning: List<Class> }

spec fn Sylow.is_of(self, discriminant: Int) -> Bool {
  every class in @spanning { class.exact_discriminant() == discriminant }
}

// A subgroup, as indexes into the census. A member's position among `members` is its exponents in
// mixed radix, with the first generator's as the lowest digit.
type Span { members: List<u32>, positions: List<u32> }

const absent = u32.max_value()

// Returns independent generators, in which each order is a multiple of the next.
pub fn find(census: Census) -> List<Generator> {
  claim are_of(result, census.discriminant)

  if census.size() == 1 { return [] }

  sylows = words.prime_powers(census.size()).map(((prime, size)) => Sylow.find(census, prime, size))
  lead = lead_generator(census, sylows)
  var found: List<Generator> = [lead]
  for sylow in sylows {
    invariant are_of(found, census.discriminant)

    for i, part in sylow.basis(census, lead.class) {
      if i == 0 { continue }  // This one is a part of the lead already.
      found.grow_to(i + 1, Generator { class: census.class_at(0), order: 1 })
      found[i] = Generator {
        class: found[i].class.times(part.class),
        order: found[i].order * part.order,
      }
    }
  }

  found
}

// Any class of the largest order spans a direct factor. The first is the easiest to read, and the
// quickest to multiply by.
fn lead_generator(census: Census, sylows: [Sylow]) -> Generator {
  claim result.class.exact_discriminant() == census.discriminant

  var order = 1
  for sylow in sylows { order *= sylow.exponent }

  for index in 0..census.size() {
    class = census.class_at(index)
    if sylows.all(sylow => not class.power(order / sylow.prime).is_identity()) {
      return Generator { class, order }
    }
  }

  panic("an abelian group has an element whose order is its exponent")
}

fn Sylow.find(census: Census, prime: Int, size: Int) -> Sylow {
  claim result.is_of(census.discriminant)

  var sylow = Sylow { prime, size, exponent: 1, spanning: [] }, span = Span.new(census)
  for index in 0..census.size() {
    part = census.class_at(index).power(census.size() / size)
    order = sylow.order_until(part, power => power.is_identity())
    if order == size {
      return Sylow { prime, size, exponent: size, spanning: [part] }
    }

    cosets = sylow.order_beyond(census, span, part)
    if cosets == 1 { continue }
    span.extend(census, part, cosets)
    sylow.spanning.push(part)
    sylow.exponent = max(sylow.exponent, order)
    if span.members.size == size { return sylow }
  }

  panic("a group has a subgroup for each prime power that divides its size")
}

// Returns independent generators, largest order first, starting with this subgroup's part of
// `lead`.
fn Sylow.basis(self, census: Census, lead: Class) -> List<Generator> {
  proved require @is_of(census.discriminant), lead.exact_discriminant() == census.discriminant
  claim are_of(result, census.discriminant)

  var next = Generator { class: lead.power(census.size() / @size), order: @exponent }
  var basis: List<Generator> = [next], span = Span.new(census)
  while span.members.size * next.order < @size {
    invariant are_of(basis, census.discriminant)
    invariant next.class.exact_discriminant() == census.discriminant

    span.extend(census, next.class, next.order)
    class = @spanning.max_by(class => @order_beyond(census, span, class))
      else panic("the subgroup isn't trivial")
    next = Generator { class, order: @order_beyond(census, span, class) }

    // Its power of that order is a product of the earlier generators. Each of those had the largest
    // order in its turn, so their exponents are multiples of this one, and can be divided out.
    var position =
      span.position_of(census, class.power(next.order)) else panic("that power is in the span")
    for earlier in basis {
      next.class =
        next.class.times(earlier.class.power(position % earlier.order / next.order).inverse())
      position /= earlier.order
    }

    basis.push(next)
  }

  basis
}

// Returns the least power of the prime that takes `class` into `span`.
fn Sylow.order_beyond(self, census: Census, span: Span, class: Class) -> Int {
  @order_until(class, power => span.position_of(census, power) is not none)
}

fn Sylow.order_until(self, class: Class, has_arrived: fn(Class) -> Bool) -> Int {
  var power = class, order = 1
  while not has_arrived(power) {
    if order == @size { panic("a class's order divides the class number") }
    power = power.power(@prime)
    order *= @prime
  }

  order
}

// Returns the subgroup that holds only the identity, which is first in the census.
fn Span.new(census: Census) -> Span {
  var positions = List.filled(census.size(), absent)
  positions[0] = 0
  Span { members: [0], positions }
}

fn Span.position_of(self, census: Census, class: Class) -> Int? {
  position = @positions[index_of(census, class)]
  if position == absent { none } else { Int(position) }
}

// Adds a generator, of which `cosets` is the least power that's a member already.
fn Span.extend(edit self, census: Census, class: Class, cosets: Int) {
  proved require class.exact_discriminant() == census.discriminant

  for earlier in 0..@members.size * (cosets - 1) {
    index = index_of(census, census.class_at(@members[earlier]).times(class))
    @positions[index] = u32(@members.size)
    @members.push(u32(index))
  }
}

fn index_of(census: Census, class: Class) -> Int {
  census.find(class) else panic("the census has every product of its classes")
}
