// A girder, and the sensors that were cast into it.
import server/store
import ./maturity { Sample }
import ./timelines { Timeline }
import ./units { DegreeMinutes, Name, UnixTime }

const max_sensors = 16

// A sensor that isn't required is recorded, but has no say in whether the girder is ready.
pub data Sensor { name: Name, is_required: Bool }

pub type Sensors = List<Sensor>
  where it.size <= max_sensors and it.any(sensor => sensor.is_required) and names_differ(it)

// A girder as it was defined. Its Timeline has the present cast time, which a CAST may have
// changed.
pub data Girder { mix: Name, defined_cast: UnixTime, sensors: Sensors }
pub Girder is store.Row { defined_cast as "cast_at" }

pub fn Girder.has_sensor(self, name: Name) -> Bool { @sensors.any(sensor => sensor.name == name) }

pub fn Girder.sensor_names(self) -> List<Name> {
  claim every name: Name { result.has(name) == @has_sensor(name) }

  @sensors.map(sensor => sensor.name)
}

pub fn Girder.required_sensors(self) -> List<Sensor> {
  claim every sensor in @sensors { result.has(sensor) == sensor.is_required }

  @sensors.filter(sensor => sensor.is_required)
}

pub fn Girder.required_names(self) -> List<Name> { @required_sensors().map(sensor => sensor.name) }

// What a STATUS or READY line says of the plant's changes to a girder.
pub data Caveats {
  struck_sensors: List<Name>,  // those that have a span, required or not, in the girder's order
  corrected_cast: UnixTime?,   // the present cast time, while it differs from the defined one
}

pub fn Girder.caveats(self, timeline: Timeline) -> Caveats {
  claim every sensor in @sensors {
    result.struck_sensors.has(sensor.name) == (timeline.strikes.spans_of(sensor.name).size > 0)
  }

  claim result.corrected_cast
    == if timeline.cast_at == @defined_cast { none } else { timeline.cast_at }

  Caveats {
    struck_sensors: @sensor_names().filter(name => not timeline.strikes.spans_of(name).is_empty()),
    corrected_cast: if timeline.cast_at == @defined_cast { none } else { timeline.cast_at },
  }
}

// What one sensor's counted readings come to so far.
pub data Standing { sensor: Sensor, maturity: DegreeMinutes, latest: Sample? }

// Returns the required sensor that decides the girder's strength, or the first of several that tie.
pub fn weakest(standings: [Standing]) -> Standing {
  require standings.any(standing => standing.sensor.is_required)
  claim result.sensor.is_required and standings.has(result)
  claim every other in standings {
    if other.sensor.is_required { result.maturity <= other.maturity }
  }

  required = standings.filter(standing => standing.sensor.is_required)
  required.min_by(standing => standing.maturity) else panic("one is required")
}

fn names_differ(sensors: [Sensor]) -> Bool {
  sensors.all(sensor => sensors.count(other => other.name == sensor.name) == 1)
}
