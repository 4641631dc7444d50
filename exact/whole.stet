// Whole numbers of any size, which only allocate once they outgrow an i128.
//
// Comparing the places where two pairs of edges cross multiplies five coordinates together. That
// can take over 320 bits, though for most drawings it takes far fewer.
import big { Integer }

// A number may be held in either way, so use `compare` and not `==`.
pub type Whole = small(i128) | large(Integer)

pub spec fn Whole.value(self) -> Int {
  match self {
    :small(number) => number
    :large(number) => number.value()
  }
}

pub spec fn sign_of(number: Int) -> Int {
  if number < 0 { -1 } else if number == 0 { 0 } else { 1 }
}

pub fn Whole.new(number: i128) -> Whole { :small(number) }

pub fn Whole.plus(self, other: Whole) -> Whole {
  claim result.value() == @value() + other.value()

  if self is :small(a) and other is :small(b) and a.checked_add(b) is some(sum) {
    return :small(sum)
  }

  :large(@integer().add(other.integer()))
}

pub fn Whole.minus(self, other: Whole) -> Whole {
  claim result.value() == @value() - other.value()

  if self is :small(a) and other is :small(b) and a.checked_sub(b) is some(difference) {
    return :small(difference)
  }

  :large(@integer().sub(other.integer()))
}

pub fn Whole.times(self, other: Whole) -> Whole {
  claim result.value() == @value() * other.value()

  if self is :small(a) and other is :small(b) and a.checked_mul(b) is some(product) {
    return :small(product)
  }

  :large(@integer().mul(other.integer()))
}

// Divides, and rounds down. Returns none if that doesn't fit in an Int.
pub fn Whole.floor_div(self, divisor: Whole) -> Int? {
  proved require divisor.value() > 0
  claim if result is some(quotient) {
    quotient * divisor.value() <= @value() < (quotient + 1) * divisor.value()
  }

  claim (result is not none)
    == (Int.min_value() * divisor.value() <= @value() < (Int.max_value() + 1) * divisor.value())

  if self is :small(a) and divisor is :small(b) { return Int.of(a.floor_div(b)) }
  division = @integer().div_rem_floor(divisor.integer()) else panic("the divisor isn't 0")
  division.quotient.to_int()
}

// Returns -1, 0 or 1, as this number is less than, equal to or greater than the other.
pub fn Whole.compare(self, other: Whole) -> Int {
  claim result == sign_of(@value() - other.value())

  if self is :small(a) and other is :small(b) { return Int(a > b) - Int(a < b) }
  @integer().compare(other.integer())
}

pub fn Whole.sign(self) -> Int {
  claim result == sign_of(@value())

  @compare(Whole(0))
}

pub fn Whole.integer(self) -> Integer {
  claim result.value() == @value()

  match self {
    :small(number) => Integer.from_i128(number)
    :large(number) => number
  }
}
