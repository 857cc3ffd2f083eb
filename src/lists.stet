// The lists of drifts and of thresholds that the options take, with commas between the items.
import ./cusum { Drift, Threshold }
import ./degrees { Degrees, short_text }

// Returns none unless every item is a number that `accept` takes.
fn read_list<T>(text: Str, accept: fn(Degrees) -> T?) -> List<T>? {
  var values = List<T>()
  for item in text.split(',') { values.push(try accept(try Degrees.read(item))) }
  values
}

fn list_text(values: [Degrees]) -> Text { values.map(short_text).join(",") }

pub data Drifts { values: List<Drift> } where values.size > 0

pub Drifts is Shown, FromText {
  misfit = "must be like 0,0.5,1: numbers from 0 up (to 3 places), with commas between them"

  fn text(self) -> Text { list_text(@values) }
  fn read(text: Str) -> Drifts? {
    Drifts { values: try read_list(text, value => Drift.of(value)) }
  }
}

pub data Thresholds { values: List<Threshold> } where values.size > 0

pub Thresholds is Shown, FromText {
  misfit = "must be like 2,4.5,8: numbers above 0 (to 3 places), with commas between them"

  fn text(self) -> Text { list_text(@values) }
  fn read(text: Str) -> Thresholds? {
    Thresholds { values: try read_list(text, value => Threshold.of(value)) }
  }
}
