// The lines that the server sends. README.md describes them.
import ./girders { Standing }
import ./mixes { Mix }
import ./state { Receipt }

pub fn receipt(receipt: Receipt) -> Text {
  "OK maturity={receipt.maturity} before_cast={receipt.before_cast}"
}

pub fn status(mix: Mix, standings: [Standing]) -> Text {
  totals = standings.map(standing => "{standing.sensor.name}:{standing.maturity}")
  "OK {strength(mix, standings)} maturity={totals.join(",")}"
}

fn strength(mix: Mix, standings: [Standing]) -> Text {
  weakest = girders.weakest(standings)
  "strength={mix.strength_at(weakest.maturity)} weakest={weakest.sensor.name}"
}
