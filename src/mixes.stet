// A mix of concrete, and the curve that gives its strength at each maturity.
import ./units { Celsius, DegreeMinutes, GapMinutes, Strength }

const max_points = 256

pub data Point { maturity: DegreeMinutes, strength: Strength }

// Each point is at a greater maturity than those before it, and is at least as strong.
pub type Curve = List<Point> where 1 <= it.size <= max_points and is_rising(it)

pub data Mix {
  datum: Celsius,       // Concrete that's this cold or colder doesn't harden.
  max_gap: GapMinutes,  // Readings that are further apart than this earn nothing.
  curve: Curve,
}

fn is_rising(points: [Point]) -> Bool {
  every later in 0..points.size {
    every earlier in 0..later {
      points[earlier].maturity < points[later].maturity
        and points[earlier].strength <= points[later].strength
    }
  }
}
