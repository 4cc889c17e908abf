fn candidate(tier: Tier, due: Minute, misses_left: Int) -> Candidate {
  Candidate { id: "T", tier, due, skill: "billing", effort: 60, misses_left, number: 0 }
}

test "no misses left goes first among equals, whatever the plan said" {
  expect choose([candidate(:up_next, 100, 1), candidate(:expected_miss, 100, 0)]) == 1
  expect choose([candidate(:late, 100, 1), candidate(:late, 100, -2)]) == 1
}

test "an earlier deadline goes first, whatever the contracts" {
  expect choose([candidate(:on_track, 101, 0), candidate(:on_track, 100, 9)]) == 1
}

test "late tickets go first within their share, and last beyond it" {
  expect choose([candidate(:up_next, 100, 0), candidate(:owed_share, 50, 9)]) == 1
  expect choose([candidate(:late, 50, 0), candidate(:expected_miss, 100, 9)]) == 1
}

expect is_share_short(1, 5, 25) and not is_share_short(2, 5, 25) and not is_share_short(1, 4, 25)

test "with the same deadline, the contract with fewer misses left goes first" {
  expect choose([candidate(:on_track, 100, 5), candidate(:on_track, 100, 1)]) == 1
}
