// Which of a girder's saved readings count, and for which sensor, going by when it was cast and by
// what has been struck.
import ./strikes { Period, Strikes, onward, status_around }
import ./units { Name, UnixTime }

// No reading from before `cast_at` counts, or is shown.
pub data Timeline { cast_at: UnixTime, strikes: Frozen<Strikes> }

// The sensors for which this one's reading at that time counts.
pub fn Timeline.counting(self, sensor: Name, time: UnixTime) -> Set<Name> {
  claim every other: Name { result.has(other) == (@source(other, time) == sensor) }

  var names = Set<Name>()
  if time < @cast_at or status_around(@strikes.spans_of(sensor), time).1 is not :own {
    return names
  }

  names.add(sensor)
  for borrower, spans in @strikes.spans {
    if status_around(spans, time).1 == :struck(sensor) { names.add(borrower) }
  }

  names
}

// Throughout its period, a sensor counts the readings of `source`, or none at all.
pub data Stretch { period: Period, source: Name? }

pub fn Timeline.stretch_at(self, sensor: Name, time: UnixTime) -> Stretch {
  claim result.period.has(time)
  claim every other: UnixTime {
    if result.period.has(other) { @source(sensor, other) == result.source }
  }

  if time < @cast_at {
    return Stretch { period: Period { from: 0, to: @cast_at - 1 }, source: none }
  }

  (around, status) = status_around(@strikes.spans_of(sensor), time)
  period = Period { ..around, from: max(around.from, @cast_at) }
  :struck(stand_in) = status else return Stretch { period, source: sensor }
  spare = stand_in else return Stretch { period, source: none }
  (spare_period, spare_status) = status_around(@strikes.spans_of(spare), time)
  Stretch {
    period: Period {
      from: max(period.from, spare_period.from),
      to: min(period.to, spare_period.to),
    },
    source: if spare_status is :own { spare } else { none },
  }
}

// A period that begins at `from`, in which none of these sensors changes its source.
pub fn Timeline.steady_period(self, sensors: [Name], from: UnixTime) -> Period {
  claim result.from == from
  claim every sensor in sensors {
    every time: UnixTime {
      if result.has(time) { @source(sensor, time) == @source(sensor, from) }
    }
  }

  var to = onward
  for sensor in sensors { to = min(to, @stretch_at(sensor, from).period.to) }
  Period { from, to }
}

// For each sensor, the periods, in order, for which a completion lists its own readings.
pub type Listing = Map<Name, List<Period>>

// A completion lists what the required sensors count, which may be their spares' readings, and
// whatever any sensor has had struck.
pub fn Timeline.listing(self, required: [Name]) -> Listing {
  claim @is_listing(result, required)

  var sensors = @strikes.with_spares(required), listing = Listing()
  sensors.extend(@strikes.spans.keys())
  for sensor in sensors {
    invariant every other: Name {
      listing.has(other) == (sensors.has(other) and not _rest.has(other))
    }

    invariant every other, periods in listing { @are_listed_periods(periods, required, other) }

    listing.put(sensor, @listed_periods(required, sensor))
  }

  listing
}

fn Timeline.listed_periods(self, required: [Name], sensor: Name) -> List<Period> {
  claim @are_listed_periods(result, required, sensor)

  if required.has(sensor) { return [Period { from: @cast_at, to: onward }] }
  var periods = List<Period>(), time: Int = @cast_at
  sensors = required + [sensor]
  while time <= onward {
    invariant time >= @cast_at
    invariant every other: UnixTime {
      (any period in periods { period.has(other) })
        == (other < time and @lists(required, sensor, other))
    }

    period = @steady_period(sensors, time)
    is_struck = @stretch_at(sensor, time).source != sensor
    if is_struck or required.any(other => @stretch_at(other, time).source == sensor) {
      periods.push(period)
    }

    time = period.to + 1
  }

  periods
}

// ## The rules, for claims

// The sensor whose own reading for this second counts for `sensor`, if any does.
pub spec fn Timeline.source(self, sensor: Name, time: Int) -> Name? {
  // Nobody counts a struck reading, and a spare never passes on what it borrowed.
  claim if result is some(source) { @strikes.status(source, time) is :own }

  if time < @cast_at { return none }
  match @strikes.status(sensor, time) {
    :own => sensor
    :struck(some(spare)) if @strikes.status(spare, time) is :own => spare
    :struck(_) => none
  }
}

// Whether a completion lists the sensor's own reading for this second, as struck or as counted.
pub spec fn Timeline.lists(self, required: [Name], sensor: Name, time: Int) -> Bool {
  time >= @cast_at
    and (@strikes.status(sensor, time) is :struck(_)
      or any other in required { @source(other, time) == sensor })
}

// Whether these periods have just the seconds for which a completion lists the sensor's readings.
spec fn Timeline.are_listed_periods(
  self,
  periods: [Period],
  required: [Name],
  sensor: Name,
) -> Bool {
  every time: UnixTime {
    (any period in periods { period.has(time) }) == @lists(required, sensor, time)
  }
}

// Whether it has the right periods for each of its sensors, and leaves out none that's required or
// struck, or has anything to list.
pub spec fn Timeline.is_listing(self, listing: Listing, required: [Name]) -> Bool {
  every sensor: Name {
    if listing.get(sensor) is some(periods) {
      @are_listed_periods(periods, required, sensor)
    } else {
      not required.has(sensor)
        and @strikes.spans_of(sensor).is_empty()
        and @are_listed_periods([], required, sensor)
    }
  }
}
