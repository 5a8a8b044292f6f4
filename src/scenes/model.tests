// A slow, plain version of the server, written from README.md. It shares no code with the real one.
// Times are minutes after 06:00, temperatures are in tenths and strengths are in hundredths.

pub data Mix { datum: Int, max_gap: Int, curve: List<(Int, Int)> }
pub data Reading { sensor: Text, minute: Int, tenths: Int }
pub data Call { id: Text, girder: Size, min_strength: Int, max_tenths: Int? }

// A `to` of none is onward.
pub data SpanChange { is_strike: Bool, sensor: Text, from: Int, to: Int?, spare: Text? }

pub data Girder {
  name: Text,
  mix: Mix,
  cast_at: Int,  // as it was defined
  casts: List<Int> = [],
  readings: List<Reading> = [],
  span_changes: List<SpanChange> = [],
}

// Every girder has these sensors, and "air", which isn't required.
const required: List<Text> = ["core", "edge"]
pub const sensors: List<Text> = ["core", "edge", "air"]

pub fn timestamp(minute: Int) -> Text { exact_timestamp(60 * minute) }

fn exact_timestamp(second: Int) -> Text {
  parts = [6 + second / 3600, second / 60 % 60, second % 60].map(part => part.zero_pad(2))
  "2027-01-09T{parts.join(":")}Z"
}

pub fn degrees(tenths: Int) -> Text {
  "{if tenths < 0 { "-" } else { "" }}{tenths.abs() / 10}.{tenths.abs() % 10}"
}

pub fn megapascals(hundredths: Int) -> Text {
  "{hundredths / 100}.{(hundredths % 100).zero_pad(2)}"
}

// Returns the server's reply to a request with these readings, which are all from one sensor.
pub fn Girder.record(edit self, readings: [Reading], now: Int) -> Text {
  var out_of_range = 0, in_the_future = 0, before_cast = 0
  for reading in readings {
    if reading.tenths < -500 or reading.tenths > 1200 {
      out_of_range += 1
    } else if reading.minute > now + 1 {
      in_the_future += 1
    } else {
      if reading.minute < @present_cast() { before_cast += 1 }
      @readings.push(reading)
    }
  }

  if out_of_range + in_the_future == readings.size {
    return if out_of_range > 0 { "ERR bad_temperature" } else { "ERR in_the_future" }
  }

  reply = "OK maturity={@maturity(readings[0].sensor)} before_cast={before_cast}"
  if out_of_range + in_the_future == 0 { return reply }
  "{reply} out_of_range={out_of_range} in_the_future={in_the_future}"
}

pub fn Girder.change_spans(edit self, change: SpanChange) -> Text {
  if change.to is some(to) and to < change.from { return "ERR bad_span" }
  if change.spare == change.sensor { return "ERR bad_spare" }
  @span_changes.push(change)
  "OK maturity={@maturity(change.sensor)}"
}

pub fn Girder.correct_cast(edit self, minute: Int) -> Text {
  @casts.push(minute)
  "OK"
}

pub fn Girder.status(self) -> Text {
  totals = "core:{@maturity("core")},edge:{@maturity("edge")},air:{@maturity("air")}"
  "OK {@strength_words()} maturity={totals}{@caveats()}"
}

// Returns the lines that complete the call, or none if it has to wait.
pub fn Girder.completion(self, call: Call, now: Int) -> List<Text>? {
  var lines = List<Text>()
  for sensor in sensors {
    for span in @spans(sensor) {
      to = span.to.map(second => exact_timestamp(second)) else "onward"
      spare = span.spare.map(name => " spare={name}") else ""
      lines.push("STRIKE {call.id} {sensor} {exact_timestamp(span.from)} {to}{spare}")
      struck = @readings_since_cast().filter(reading => {
        second = 60 * reading.minute
        reading.sensor == sensor and span.from <= second <= (span.to else second)
      })

      for (minute, coldest, warmest) in by_minute(struck) {
        start = "STRUCK {call.id} {sensor} {timestamp(minute)}"
        lines.push("{start} {degrees(coldest)}")
        if warmest != coldest { lines.push("{start} {degrees(warmest)}") }
      }
    }
  }

  for sensor in required {
    history = @history(sensor)
    (latest_minute, _, latest_warmest) = try history.last()
    strength = @mix.strength(@maturity(sensor))
    if strength < call.min_strength { return none }
    age = now - latest_minute
    if call.max_tenths is some(most) and (latest_warmest > most or age > 60 or age > @mix.max_gap) {
      return none
    }

    totals = "strength={megapascals(strength)} maturity={@maturity(sensor)}"
    lines.push("SENSOR {call.id} {sensor} {totals}")
    for (minute, coldest, warmest) in history {
      start = "READING {call.id} {sensor} {timestamp(minute)}"
      end = @strike_at(sensor, 60 * minute)?.spare.map(spare => " from={spare}") else ""
      lines.push("{start} {degrees(coldest)}{end}")
      if warmest != coldest { lines.push("{start} {degrees(warmest)}{end}") }
    }
  }

  lines.push("READY {call.id} {timestamp(now)} {@strength_words()}{@caveats()}")
  lines
}

fn Girder.strength_words(self) -> Text {
  weakest = if @maturity("edge") < @maturity("core") { "edge" } else { "core" }
  "strength={megapascals(@mix.strength(@maturity(weakest)))} weakest={weakest}"
}

fn Girder.caveats(self) -> Text {
  struck = sensors.filter(sensor => @spans(sensor).size > 0)
  var words = ""
  if struck.size > 0 { words.add(" corrected={struck.join(",")}") }
  if @present_cast() != @cast_at { words.add(" cast={timestamp(@present_cast())}") }
  words
}

fn Girder.present_cast(self) -> Int { @casts.last() else @cast_at }

fn Girder.readings_since_cast(self) -> List<Reading> {
  @readings.filter(reading => reading.minute >= @present_cast())
}

// The last request for that second, if it was a strike.
fn Girder.strike_at(self, sensor: Str, second: Int) -> SpanChange? {
  last = try @span_changes.last_where(each => {
    each.sensor == sensor and 60 * each.from <= second <= (each.to.map(to => 60 * to) else second)
  })

  if last.is_strike { last } else { none }
}

// Its times are in seconds.
data Span { from: Int, to: Int?, spare: Text? }

fn Girder.spans(self, sensor: Str) -> List<Span> {
  // Nothing changes but at the start of a request's span, or just after its end.
  starts = @span_changes.map(each => 60 * each.from)
  ends = @span_changes.filter_map(each => each.to.map(to => 60 * to + 1))
  var spans = List<Span>()
  for second in (starts + ends).sorted() {
    strike = @strike_at(sensor, second)
    if spans.last() is some(last) and last.to is none {
      if strike is some(next) and next.spare == last.spare { continue }
      spans[spans.size - 1].to = second - 1
    }

    if strike is some(next) {
      spans.push(Span { from: second, to: none, spare: next.spare })
    }
  }

  spans
}

fn Girder.history(self, sensor: Str) -> List<(Int, Int, Int)> {
  by_minute(@readings_since_cast().filter(reading => {
    second = 60 * reading.minute
    @strike_at(reading.sensor, second) is none
      and (reading.sensor == sensor or @strike_at(sensor, second)?.spare == reading.sensor)
  }))
}

// Each minute that has readings, in order, with the coldest and the warmest of them.
fn by_minute(readings: [Reading]) -> List<(Int, Int, Int)> {
  var minutes = readings.map(reading => reading.minute).sorted()
  minutes.dedup()
  minutes.map(minute => {
    tenths =
      readings.filter(reading => reading.minute == minute).map(reading => reading.tenths).sorted()
    (minute, tenths[0], tenths[tenths.size - 1])
  })
}

fn Girder.maturity(self, sensor: Str) -> Int {
  history = @history(sensor)
  var twentieths = 0
  for i in 1..history.size {
    minutes = history[i].0 - history[i - 1].0
    if minutes <= @mix.max_gap {
      twentieths += minutes * max(history[i - 1].1 + history[i].1 - 2 * @mix.datum, 0)
    }
  }

  twentieths / 20
}

fn Mix.strength(self, maturity: Int) -> Int {
  (from, low) = @curve.last_where(point => point.0 <= maturity) else return 0
  (to, high) = @curve.first_where(point => point.0 > maturity) else return low
  (low * (to - maturity) + high * (maturity - from)) / (to - from)
}
