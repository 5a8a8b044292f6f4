// A girder, and the sensors that were cast into it.
import ./units { Name, UnixTime }

const max_sensors = 16

// A sensor that isn't required is recorded, but has no say in whether the girder is ready.
pub data Sensor { name: Name, is_required: Bool }

pub type Sensors = List<Sensor>
  where it.size <= max_sensors and it.any(sensor => sensor.is_required) and names_differ(it)

pub data Girder { mix: Name, cast_at: UnixTime, sensors: Sensors }

fn names_differ(sensors: [Sensor]) -> Bool {
  sensors.all(sensor => sensors.count(other => other.name == sensor.name) == 1)
}
