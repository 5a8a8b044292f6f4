// A sensor's running total, which is saved so that no request has to read its whole history.
import server/store
import ./maturity { Credit, Sample }
import ./mixes { Mix }

// What a sensor's counted samples come to, and how much room its own take.
pub data Tally {
  credit: Credit,
  room_taken: Size,  // how many samples of its own are saved, whether or not they count
  latest: Sample?,
  trend_start: Sample?,  // the earliest sample that a cooling forecast goes by
}

// The new version is what keeps an earlier server from opening a folder that this one has saved
// readings in. That server would count the ones from before a girder's defined cast time.
pub Tally is store.Row {
  version = 2

  fn upgrade(take old: TallyV1) -> Tally {
    TallyV1 { credit, sample_count, latest, trend_start } = take old
    Tally { credit, room_taken: sample_count, latest, trend_start }
  }
}

data TallyV1 { credit: Credit, sample_count: Size, latest: Sample?, trend_start: Sample? }
pub TallyV1 is store.Row

pub spec fn Tally.sums_up(self, mix: Mix, counted: [Sample]) -> Bool {
  @credit == maturity.total_earned(mix, counted) and @latest == counted.last()
}
