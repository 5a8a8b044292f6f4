// A mix of concrete, and the curve that gives its strength at each maturity.
import ./units { Celsius, DegreeMinutes, GapMinutes, Megapascals, Strength }

const max_points = 256

pub data Point { maturity: DegreeMinutes, strength: Strength }

// Each point is at a greater maturity than those before it, and is at least as strong.
pub type Curve = List<Point> where 1 <= it.size <= max_points and is_rising(it)

pub data Mix {
  datum: Celsius,       // Concrete that's this cold or colder doesn't harden.
  max_gap: GapMinutes,  // Readings that are further apart than this earn nothing.
  curve: Curve,
}

// Wet concrete has no strength. This isn't a rule of Mix itself, since a data folder may have a mix
// that breaks it, and has to open.
pub type NewMix = Mix where it.strength_at(0) == 0

// Follows a straight line from each point to the next, rounding down. The curve isn't extended: the
// strength is zero before its first point, and stays level after its last.
pub fn Mix.strength_at(self, maturity: DegreeMinutes) -> Strength {
  // Concrete gets each of the plant's strengths once it's that mature, and no more until then.
  claim every point in @curve {
    if maturity >= point.maturity { result >= point.strength }
  }

  claim every point in @curve {
    if maturity <= point.maturity { result <= point.strength }
  }

  claim if maturity < @curve[0].maturity { result == 0 }
  claim result <= @curve[@curve.size - 1].strength

  // Between two points, it's the most hundredths that aren't above the line that joins them.
  claim every i in 1..@curve.size {
    spec from = @curve[i - 1]
    spec to = @curve[i]
    if from.maturity <= maturity < to.maturity {
      not is_above_line(result.units, maturity, from, to)
        and is_above_line(result.units + 1, maturity, from, to)
    }
  }

  next = @curve.find_where(point => point.maturity > maturity)
    else return @curve[@curve.size - 1].strength
  if next == 0 { return 0 }
  interpolate(@curve[next - 1], @curve[next], maturity)
}

// The line's height is the average of the two strengths, each weighted by how near its point is.
spec fn is_above_line(hundredths: Int, maturity: Int, from: Point, to: Point) -> Bool {
  hundredths * (to.maturity - from.maturity)
    > from.strength.units * (to.maturity - maturity)
      + to.strength.units * (maturity - from.maturity)
}

// So the least mature part of a girder is also its weakest.
pub proof fn more_mature_is_never_weaker(mix: Mix, less: DegreeMinutes, more: DegreeMinutes) {
  require less <= more
  claim mix.strength_at(less) <= mix.strength_at(more)
}

fn interpolate(from: Point, to: Point, maturity: DegreeMinutes) -> Strength {
  require from.maturity <= maturity < to.maturity, from.strength <= to.strength
  claim from.strength <= result <= to.strength

  rise = to.strength.units - from.strength.units
  gained = rise * (maturity - from.maturity) / (to.maturity - from.maturity)
  Megapascals.units(from.strength.units + gained)
}

// Returns the least maturity that gives this strength, or none if the mix never gets that strong.
pub fn Mix.maturity_for(self, strength: Strength) -> DegreeMinutes? {
  claim (result is none) == (strength > @curve[@curve.size - 1].strength)
  claim if result is some(least) {
    @strength_at(least) >= strength and (least == 0 or @strength_at(least - 1) < strength)
  }

  var low: DegreeMinutes = 0, high: DegreeMinutes = @curve[@curve.size - 1].maturity
  if @strength_at(high) < strength { return none }
  while low < high {
    middle = (low + high) / 2
    if @strength_at(middle) >= strength { high = middle } else { low = middle + 1 }
  }

  high
}

fn is_rising(points: [Point]) -> Bool {
  every later in 0..points.size {
    every earlier in 0..later {
      points[earlier].maturity < points[later].maturity
        and points[earlier].strength <= points[later].strength
    }
  }
}
