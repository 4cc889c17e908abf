// Which waiting ticket goes next.
import ./config { LateShare }
import ./minutes { Length, Minute }

// In order of precedence.
pub table Tier  | is_late: Bool {
  owed_share    | true   // Late, and late tickets have less than their share of the staff.
  up_next       | false  // The plan starts it now.
  on_track      | false
  expected_miss | false
  late          | true
}

// A ticket that someone who is free may take. If it's late, `due` is in the past.
pub data Candidate {
  id: Str,
  tier: Tier,
  due: Minute,
  skill: Str,
  effort: Length,
  misses_left: Int,
  number: Size,
}

// Whether late tickets have less than their share of the people who are on duty.
pub fn is_share_short(on_late_tickets: Size, on_duty: Size, share: LateShare) -> Bool {
  claim result == (on_late_tickets * 100 < on_duty * share)

  // However small the team, late tickets aren't left with nobody.
  claim if on_late_tickets == 0 and on_duty > 0 { result }

  on_late_tickets < share_of(on_duty, share)
}

pub fn share_of(on_duty: Size, share: LateShare) -> Size { (on_duty * share).ceil_div(100) }

// What the plan expects isn't compared, since that depends on the contracts.
fn are_otherwise_equal(a: Candidate, b: Candidate) -> Bool {
  a.due == b.due
    and a.effort == b.effort
    and a.tier.is_late == b.tier.is_late
    and (a.tier is :owed_share) == (b.tier is :owed_share)
    and a.skill == b.skill
}

// Returns the index of the candidate that goes next.
pub fn choose(candidates: [Candidate]) -> Size? {
  claim (result is none) == candidates.is_empty()

  // A contract with misses left never goes before an otherwise equal one with none.
  claim if result is some(index) and candidates[index].misses_left > 0 {
    every other in candidates {
      if differ_only_in_contract(candidates[index], other) { other.misses_left > 0 }
    }
  }

  // Nothing goes before a late ticket that's owed its share.
  claim if result is some(index) and candidates.any(other => other.tier is :owed_share) {
    candidates[index].tier is :owed_share
  }

  // Late tickets go in turn, and beyond their share they wait for the others.
  claim if result is some(index) and candidates[index].tier.is_late {
    every other in candidates {
      if other.tier == candidates[index].tier {
        candidates[index].due <= other.due
      } else {
        candidates[index].tier is :owed_share
      }
    }
  }

  first = try candidates.find_min_by(one => (Int(one.tier), one.due, one.misses_left, one.number))
  if candidates[first].misses_left <= 0 { return first }

  // The plan nearly always puts such a ticket first itself, but it's only a heuristic.
  candidates.find_where(other => {
    other.misses_left <= 0 and are_otherwise_equal(candidates[first], other)
  }) else first
}

// This is kept apart from `are_otherwise_equal`, so that a slip there can't hide from the claim.
spec fn differ_only_in_contract(a: Candidate, b: Candidate) -> Bool {
  (a.due, a.effort) == (b.due, b.effort)
    and a.skill == b.skill
    and if a.tier.is_late { a.tier == b.tier } else { not b.tier.is_late }
}

// The candidate with misses left that the chosen one was preferred to for having none, if any.
pub fn richer_equal(candidates: [Candidate], chosen: Candidate) -> read Candidate? {
  if chosen.misses_left > 0 { return none }

  candidates.first_where(other => other.misses_left > 0 and are_otherwise_equal(chosen, other))
}
