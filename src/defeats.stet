// Remembers which copies of one file were outvoted together. They may be another edition, so a
// range that they win by themselves could make a splice.
import ./ledger { Span }
import ./votes { Vote, is_trusted, majority }

// Whether the voter, and all that agree with it in `cast`, voted `elsewhere` and lost to a
// majority.
pub spec fn lost_together(voter: Size, cast: [Vote], elsewhere: [Vote]) -> Bool {
  cast.get(voter) is some(side) and any winner in elsewhere {
    is_trusted(elsewhere, winner) and all_opposed(cast, side, elsewhere, winner)
  }
}

spec fn all_opposed(cast: [Vote], side: Vote, elsewhere: [Vote], winner: Vote) -> Bool {
  every ally, vote in cast {
    if vote == side {
      elsewhere.get(ally) is some(:version(_)) and elsewhere[ally] != winner
    }
  }
}

// Each of `groups` marks the copies that lost one of `spans`.
pub type Defeats { groups: Set<List<Bool>>, pub readonly spans: ProofOnly<List<Span>> }
  claim every span in @spans { @groups.has(losers(span.votes)) }
  claim every group in @groups {
    any span in @spans { group == losers(span.votes) }
  }

pub fn Defeats.new(spans: [Span]) -> Defeats {
  claim result.spans == spans

  var groups = Set<List<Bool>>()
  for span in spans { groups.add(losers(span.votes)) }
  Defeats { groups, spans: proof_only(spans) }
}

fn losers(cast: [Vote]) -> List<Bool> {
  claim every voter: Size {
    (result.get(voter) == true) == any winner in cast {
      is_trusted(cast, winner) and cast.get(voter) is some(:version(_)) and cast[voter] != winner
    }
  }

  winner = majority(cast) else return []
  prove every vote in cast {
    if is_trusted(cast, vote) { vote == winner }
  } by {
    votes.two_versions_are_never_both_trusted(cast, vote, winner)
  }

  cast.map(vote => vote.is_cast() and vote != winner)
}

// Whether the voter, and all that agree with it in `cast`, are in one group.
pub fn Defeats.has_side_of(self, voter: Size, cast: [Vote]) -> Bool {
  require voter < cast.size
  claim if every span in @spans { span.votes.size == cast.size } {
    result == @spans.any(span => lost_together(voter, cast, span.votes))
  }

  // It takes more copies to outvote them, so few ranges need a search.
  if 2 * cast.count(vote => vote == cast[voter]) >= cast.size {
    prove every span in @spans {
      if span.votes.size == cast.size { not lost_together(voter, cast, span.votes) }
    } by {
      only_a_minority_can_lose(voter, cast, span.votes)
    }

    return false
  }

  @groups.any(group => holds_side(group, cast[voter], cast))
}

fn holds_side(group: [Bool], side: Vote, cast: [Vote]) -> Bool {
  for voter, vote in cast {
    if vote == side and group.get(voter) != true { return false }
  }

  true
}

proof fn only_a_minority_can_lose(voter: Size, cast: [Vote], elsewhere: [Vote]) {
  require voter < cast.size, cast.size == elsewhere.size
  claim if lost_together(voter, cast, elsewhere) {
    2 * cast.count(vote => vote == cast[voter]) < cast.size
  }

  prove every winner in elsewhere {
    if all_opposed(cast, cast[voter], elsewhere, winner) {
      cast.count(vote => vote == cast[voter])
          + elsewhere.count(vote => vote is :version(_) and vote == winner)
        <= elsewhere.count(vote => vote is :version(_))
    }
  }
}

pub proof fn it_takes_five_copies_to_withhold_a_majority(
  voter: Size,
  cast: [Vote],
  elsewhere: [Vote],
) {
  require voter < cast.size, cast.size == elsewhere.size
  claim if is_trusted(cast, cast[voter]) and lost_together(voter, cast, elsewhere) {
    cast.size >= 5
  }
}
