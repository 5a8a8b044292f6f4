// What the plant has changed about a girder since it defined it.
import server/store
import ./strikes { Spans, Strikes }
import ./units { Name, UnixTime }

pub data Amendments {
  strikes: Frozen<Strikes>,
  corrected_cast: UnixTime?,  // from the latest CAST
}

pub fn Amendments.new() -> Amendments {
  Amendments { strikes: Frozen.of(Strikes.new()), corrected_cast: none }
}

pub Amendments is store.Row {
  version = 2
  fn upgrade(take old: AmendmentsV1) -> Amendments {
    Amendments { strikes: Frozen.of(Strikes.new(old.spans)), corrected_cast: old.cast_at }
  }
}

// The row as earlier servers saved it.
data AmendmentsV1 { spans: Map<Name, Spans> = Map(), cast_at: UnixTime? = none }
pub AmendmentsV1 is store.Row
