// Exact points in the form that callers get them.
import big { Integer }
import ./grid { Point }
import ./spot { Spot }

// A fraction in lowest terms. Its denominator is positive.
pub type Fraction { pub readonly numerator: Integer, pub readonly denominator: Integer }

Fraction is Equal

pub Fraction is Shown {
  fn text(self) -> Text {
    if @is_whole() { "{@numerator}" } else { "{@numerator}/{@denominator}" }
  }
}

fn lowest_terms(numerator: Integer, denominator: Integer) -> Fraction {
  // Most examples are whole, and dividing is much of the work of comparing two small shapes.
  if denominator.to_int() == 1 { return Fraction { numerator, denominator } }
  common = numerator.magnitude.gcd(denominator.magnitude).to_integer()
  Fraction { numerator: quotient(numerator, common), denominator: quotient(denominator, common) }
}

fn quotient(number: Integer, factor: Integer) -> Integer {
  number.div_rem_floor(factor)?.quotient else panic("a factor of a denominator isn't 0")
}

fn Fraction.is_whole(self) -> Bool { @denominator.to_int() == 1 }

// Returns none unless the fraction is a whole number that fits in an Int.
pub fn Fraction.to_int(self) -> Int? {
  if @is_whole() { @numerator.to_int() } else { none }
}

// Returns the nearest float.
pub fn Fraction.to_float(self) -> F64 {
  @numerator.divide_to_float(@denominator) else panic("a coordinate is never far outside an Int")
}

// Edges can cross between the points of the grid, and a thin area may have none of those points
// inside it, so an example's coordinates may be fractions.
pub data ExactPoint { x: Fraction, y: Fraction }

pub ExactPoint is Shown {
  fn text(self) -> Text { "({@x}, {@y})" }
}

// Returns none unless both coordinates are Ints.
pub fn ExactPoint.to_point(self) -> Point? { Point(try @x.to_int(), try @y.to_int()) }

pub fn exact_point(spot: Spot) -> ExactPoint {
  scale = spot.scale.integer()
  ExactPoint { x: lowest_terms(spot.x.integer(), scale), y: lowest_terms(spot.y.integer(), scale) }
}
