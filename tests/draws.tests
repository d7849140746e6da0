// Small types and lists that the drawn tests take their inputs from.

// The errors in 1,000 requests.
pub table Rate | errors: Int {
  healthy      | 1
  shaky        | 50
  flaky        | 400
}

pub type Volume = Int where 0 <= it <= 20
pub type Extra = Int where 0 <= it <= 600
pub type SmallBudget = Int where 1 <= it <= 150
pub type NearFifty = Int where 40 <= it <= 60
pub type Points = Int where 0 <= it <= 100
pub type Tenths = Int where 1 <= it <= 10
pub type Few = Int where 1 <= it <= 3
pub type ShortList = Int where 1 <= it <= 6
pub type Moved = Int where 0 <= it <= 5
pub type Tries = Int where 0 <= it <= 3

pub const likely_causes: List<Text> = [
  "region=eu",
  "version=v2",
  "client=ios",
  "region=eu client=web",
  "region=us version=v2",
]

// This covers every combination of each slice that a search of `calm` could judge.
pub const ample_budget = 10_000

pub const likely_places: List<Text> = [
  "",
  "region=eu",
  "client=web",
  "region=us client=ios",
  "region=ap",
  "client=ios",
]
