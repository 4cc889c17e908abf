// How much a revision may search. A trial is one rehearsal, which costs about as much as its scene
// has jobs and lanes. Here that's its `size`, and `offers` is how many people are free.

// How many jobs and lanes one plan's trials may play in all, before any are earned.
const budget = 6000

// A scene with more than this size for each offer gets only a part of the budget, since most of it
// will be planned again before it happens.
const size_for_each_offer = 5

// A miss isn't worth looking at with fewer trials than this.
const trials_for_a_miss = 8

// Saving a miss earns more trials, up to this many for each person who is free. So a large team can
// be mended at a change of shift, but little time is lost where nothing helps.
const earnings_for_each_offer = 4

// A script that still needs correcting after this many trials is dropped.
pub const trials_to_settle = 3

pub type Ration {
  first: Int,  // The trials that it began with.
  left: Int,   // A search finishes the miss that it's on, so this can be negative.
  to_earn: Int,
}

// Whether a scene gets enough trials to be worth setting up.
pub fn is_affordable(size: Size, offers: Size) -> Bool {
  budget / size + earnings_for_each_offer * offers >= trials_for_a_miss
}

pub fn Ration.new(size: Size, offers: Size) -> Ration {
  worth = budget * min(size_for_each_offer * max(offers, 1), size) / size
  first = max(worth / size, trials_for_a_miss)
  Ration { first, left: first, to_earn: earnings_for_each_offer * offers }
}

pub fn Ration.spend_trial(edit self) { @left -= 1 }

pub fn Ration.is_spent(self) -> Bool { @left <= 0 }

// How many changes one miss may have tried: its `fair` part, or up to `most` until one helps.
pub data Portion { fair: Int, most: Int }

// The portion for the next of this many misses.
pub fn Ration.portion(self, misses: Int) -> Portion {
  fair = @left / misses
  Portion { fair, most: max(fair, trials_for_a_miss) }
}

// Whether there are enough trials left to look at this many more misses.
pub fn Ration.covers(self, misses: Int) -> Bool { misses * trials_for_a_miss <= max(@left, 0) }

// A miss was saved, which earns the trials for another.
pub fn Ration.earn(edit self) {
  earned = min(trials_for_a_miss, @to_earn)
  @left += earned
  @to_earn -= earned
}

// Fresh starts come last, and get at least half as many trials as the search began with.
pub fn Ration.top_up_for_fresh_starts(edit self) { @left = max(@left, @first / 2) }

// A fresh start searches with a copy of the ration. What it leaves is what's left, but the next one
// may earn as much again.
pub fn Ration.go_on_after(edit self, fresh_start: Ration) { @left = fresh_start.left }

test "a scene is rehearsed up to the sizes that README.md gives" {
  expect is_affordable(1500, offers: 1) and not is_affordable(1501, offers: 1)
  expect is_affordable(750, offers: 0) and not is_affordable(751, offers: 0)
}

test "a scene that's large for its offers gets fewer trials, but enough for one miss" {
  expect Ration(10, offers: 2).left == 600 and Ration(10, offers: 1).left == 300
  expect Ration(1000, offers: 1).portion(5) == Portion { fair: 1, most: 8 }
}

test "saved misses earn four trials for each person who is free, and no more" {
  var ration = Ration(1000, offers: 3)
  for _ in 0..5 { ration.earn() }
  expect ration.left == 8 + 12
}

test "fresh starts get trials even if the search has spent them all" {
  var ration = Ration(10, offers: 2)
  while not ration.is_spent() { ration.spend_trial() }
  ration.top_up_for_fresh_starts()
  expect ration.covers(37) and not ration.covers(38)
}
