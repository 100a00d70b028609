// Remembers which copies of one file were outvoted together. They may be another edition, so a
// range that they win by themselves could make a splice.
import ./ledger { Span }
import ./votes { Vote, is_trusted, majority }

// Whether the voter, and all that agree with it in `cast`, voted `elsewhere` and lost to a
// majority.
pub spec fn lost_together(voter: Size, cast: [Vote], elsewhere: [Vote]) -> Bool {
  cast.get(voter) is some(side) and any winner in elsewhere {
    is_trusted(elsewhere, winner) and all_opposed(cast, side, elsewhere, winner)
  }
}

spec fn all_opposed(cast: [Vote], side: Vote, elsewhere: [Vote], winner: Vote) -> Bool {
  every ally, vote in cast {
    if vote == side {
      elsewhere.get(ally) is some(:version(_)) and elsewhere[ally] != winner
    }
  }
}

// Each of `groups` marks the copies that lost one of `spans`, and none marks over `most_losers`.
pub type Defeats {
  groups: Set<List<Bool>>,
  most_losers: Int,
  pub readonly spans: ProofOnly<List<Span>>,
}
  claim every group in @groups { group.count(has_lost => has_lost) <= @most_losers }
  claim every span in @spans { @groups.has(losers(span.votes)) }
  claim every group in @groups {
    any span in @spans { group == losers(span.votes) }
  }

pub fn Defeats.new(spans: [Span]) -> Defeats {
  claim result.spans == spans

  var groups = Set<List<Bool>>(), most_losers = 0
  for span in spans {
    group = losers(span.votes)
    most_losers = max(most_losers, group.count(has_lost => has_lost))
    groups.add(group)
  }

  Defeats { groups, most_losers, spans: proof_only(spans) }
}

fn losers(cast: [Vote]) -> List<Bool> {
  claim every voter: Size {
    (result.get(voter) == true) == any winner in cast {
      is_trusted(cast, winner) and cast.get(voter) is some(:version(_)) and cast[voter] != winner
    }
  }

  winner = majority(cast) else return []
  prove every vote in cast {
    if is_trusted(cast, vote) { vote == winner }
  } by {
    votes.two_versions_are_never_both_trusted(cast, vote, winner)
  }

  cast.map(vote => vote.is_cast() and vote != winner)
}

// Whether the voter, and all that agree with it in `cast`, are in one group.
pub fn Defeats.has_side_of(self, voter: Size, cast: [Vote]) -> Bool {
  require voter < cast.size
  claim result == @spans.any(span => lost_together(voter, cast, span.votes))

  // Few majorities are small enough to need a search.
  if cast.count(vote => vote == cast[voter]) > @most_losers {
    prove every group in @groups { not holds_side(group, cast[voter], cast) } by {
      a_group_is_as_large_as_its_side(group, cast[voter], cast)
    }

    return false
  }

  @groups.any(group => holds_side(group, cast[voter], cast))
}

fn holds_side(group: [Bool], side: Vote, cast: [Vote]) -> Bool {
  for voter, vote in cast {
    if vote == side and group.get(voter) != true { return false }
  }

  true
}

proof fn a_group_is_as_large_as_its_side(group: [Bool], side: Vote, cast: [Vote]) {
  claim if every voter, vote in cast { vote != side or group.get(voter) == true } {
    cast.count(vote => vote == side) <= group.count(has_lost => has_lost)
  }

  last = cast.size - 1
  if last >= 0 {
    a_group_is_as_large_as_its_side(group[..min(last, group.size)], side, cast[..last])
  }
}

pub proof fn it_takes_five_copies_to_withhold_a_majority(
  voter: Size,
  cast: [Vote],
  elsewhere: [Vote],
) {
  require voter < cast.size, cast.size == elsewhere.size
  claim if is_trusted(cast, cast[voter]) and lost_together(voter, cast, elsewhere) {
    cast.size >= 5
  }
}
