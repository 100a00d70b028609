// Counts the votes on one range of a file. Each list here has one item for each independent copy.

// Why a copy has no say on a range.
pub type Absence =
  | unreadable
  | past_end   // The copy ends before the range.
  | unchecked  // No other copy is this long, so reading it could settle nothing.

pub type Reading = bytes([u8]) | absent(Absence)

// Copies that hold the same bytes vote for the same version. It's numbered by the first of them.
pub type Vote = version(Size) | absent(Absence)

pub fn Vote.is_cast(self) -> Bool { self is :version(_) }

pub fn Vote.agrees_with(self, other: Vote) -> Bool { @is_cast() and self == other }

spec fn hold_same_bytes(a: Reading, b: Reading) -> Bool {
  a is :bytes(ours) and b is :bytes(theirs) and ours == theirs
}

pub fn cast(readings: [Reading]) -> List<Vote> {
  claim result.size == readings.size
  claim every i in 0..readings.size { result[i].is_cast() == (readings[i] is :bytes(_)) }
  claim every i in 0..readings.size, j in 0..readings.size {
    result[i].agrees_with(result[j]) == hold_same_bytes(readings[i], readings[j])
  }

  List.filled_by(readings.size, voter => vote_of(readings, voter))
}

fn vote_of(readings: [Reading], voter: Size) -> Vote {
  require voter < readings.size

  match readings[voter] {
    :bytes(_) => :version(readings[..voter].find(readings[voter]) else voter)
    :absent(why) => :absent(why)
  }
}

// The other copies' versions keep their numbers.
pub fn without(votes: [Vote], withdrawn: [Bool]) -> List<Vote> {
  List.filled_by(votes.size, voter => {
    if withdrawn[voter] and votes[voter].is_cast() {
      Vote.absent(:unreadable)
    } else {
      votes[voter]
    }
  })
}

pub spec fn is_shared(votes: [Vote], vote: Vote) -> Bool {
  votes.count(other => other is :version(_) and other == vote) >= 2
}

// The spec's rule: at least two copies agree, and they form a majority of those readable.
pub spec fn is_trusted(votes: [Vote], vote: Vote) -> Bool {
  agreeing = votes.count(other => other is :version(_) and other == vote)
  readable = votes.count(other => other is :version(_))
  agreeing >= 2 and 2 * agreeing > readable
}

// Returns the vote of the copies that can be trusted, if there are any.
pub fn majority(votes: [Vote]) -> Vote? {
  claim if result is some(winner) { is_trusted(votes, winner) and votes.has(winner) }
  claim if result is none {
    every vote in votes { not is_trusted(votes, vote) }
  }

  quorum = max(2, votes.count(vote => vote.is_cast()) / 2 + 1)
  for vote in votes {
    if votes.count(other => other.agrees_with(vote)) >= quorum { return vote }
  }

  none
}

// Whatever order the disks are named in, there's only one answer to find.
pub proof fn two_versions_are_never_both_trusted(votes: [Vote], a: Vote, b: Vote) {
  claim if is_trusted(votes, a) and is_trusted(votes, b) { a == b }

  if a != b { no_copy_votes_twice(votes, a, b) }
}

proof fn no_copy_votes_twice(votes: [Vote], a: Vote, b: Vote) {
  require a != b
  claim votes.count(vote => vote is :version(_) and vote == a)
      + votes.count(vote => vote is :version(_) and vote == b)
    <= votes.count(vote => vote is :version(_))

  if votes.size > 0 { no_copy_votes_twice(votes[..votes.size - 1], a, b) }
}

pub proof fn a_trusted_vote_has_a_second(votes: [Vote], voter: Size) {
  require voter < votes.size, is_trusted(votes, votes[voter])
  claim votes[voter] is :version(_)
  claim any other in 0..votes.size { other != voter and votes[other] == votes[voter] }
}

// The same rule in terms of what was read, so that it doesn't depend on how versions are numbered.
pub proof fn the_winner_holds_what_most_copies_hold(readings: [Reading], voter: Size) {
  require voter < readings.size
  claim if majority(cast(readings)) == cast(readings)[voter] {
    agreeing = readings.count(other => hold_same_bytes(other, readings[voter]))
    agreeing >= 2 and 2 * agreeing > readings.count(other => other is :bytes(_))
  }
}
