// A girder, and the sensors that were cast into it.
import ./amendments { Amendments }
import ./maturity { Sample }
import ./timelines { Timeline }
import ./units { DegreeMinutes, Name, UnixTime }

const max_sensors = 16

// A sensor that isn't required is recorded, but has no say in whether the girder is ready.
pub data Sensor { name: Name, is_required: Bool }

pub type Sensors = List<Sensor>
  where it.size <= max_sensors and it.any(sensor => sensor.is_required) and names_differ(it)

// A girder as it was defined. If its cast time has been corrected since, that's in its Amendments.
pub data Girder { mix: Name, cast_at: UnixTime, sensors: Sensors }

pub fn Girder.has_sensor(self, name: Name) -> Bool { @sensors.any(sensor => sensor.name == name) }

pub fn Girder.sensor_names(self) -> List<Name> {
  claim every name: Name { result.has(name) == @has_sensor(name) }

  @sensors.map(sensor => sensor.name)
}

pub fn Girder.timeline(self, amendments: Amendments) -> Timeline {
  Timeline { cast_at: amendments.corrected_cast else @cast_at, strikes: amendments.strikes }
}

pub fn Girder.required_sensors(self) -> List<Sensor> {
  claim every sensor in @sensors { result.has(sensor) == sensor.is_required }

  @sensors.filter(sensor => sensor.is_required)
}

pub fn Girder.required_names(self) -> List<Name> { @required_sensors().map(sensor => sensor.name) }

// What a STATUS or READY line says of the plant's changes to a girder.
pub data Caveats {
  struck_sensors: List<Name>,  // those that have a span, required or not, in the girder's order
  corrected_cast: UnixTime?,   // the present cast time, while it differs from the defined one
}

pub fn Girder.caveats(self, timeline: Timeline) -> Caveats {
  claim every sensor in @sensors {
    result.struck_sensors.has(sensor.name) == (timeline.strikes.spans_of(sensor.name).size > 0)
  }

  claim result.corrected_cast == if timeline.cast_at == @cast_at { none } else { timeline.cast_at }

  Caveats {
    struck_sensors: @sensor_names().filter(name => not timeline.strikes.spans_of(name).is_empty()),
    corrected_cast: if timeline.cast_at == @cast_at { none } else { timeline.cast_at },
  }
}

// What one sensor's counted readings come to so far.
pub data Standing { sensor: Sensor, maturity: DegreeMinutes, latest: Sample? }

// Returns the required sensor that decides the girder's strength, or the first of several that tie.
pub fn weakest(standings: [Standing]) -> Standing {
  require standings.any(standing => standing.sensor.is_required)
  claim result.sensor.is_required and standings.has(result)
  claim every other in standings {
    if other.sensor.is_required { result.maturity <= other.maturity }
  }

  required = standings.filter(standing => standing.sensor.is_required)
  required.min_by(standing => standing.maturity) else panic("one is required")
}

fn names_differ(sensors: [Sensor]) -> Bool {
  sensors.all(sensor => sensors.count(other => other.name == sensor.name) == 1)
}
