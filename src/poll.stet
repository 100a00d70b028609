// Takes the votes on one file, from its first byte on, and hashes what the copies agree on.
//
// The claims about bytes take the copies two at a time, so they hold whatever the others did.
import sha256 { Sha256 }
import ./ledger { Ledger, Span }
import ./voters { Contents }
import ./votes { Absence, Reading, Vote, is_shared }

// Has the hash of each version that two or more copies hold, by its span's start and their vote.
// Any of them may become the majority, if other copies are withdrawn.
pub type Checksums = Map<(Int, Vote), Sha256>

pub type Poll { pub readonly ledger: Ledger, pub readonly checksums: Checksums = Map() }
  claim every key, _ in @checksums { key.0 < @ledger.size }

pub fn Poll.new() -> Poll { Poll { ledger: Ledger.new() } }

pub spec fn Poll.is_true_to(self, ours: Contents, theirs: Contents) -> Bool {
  every span in @ledger.spans { is_true_to_pair(span, @checksums, ours, theirs) }
}

// Two copies that vote do so together exactly when they hold the same bytes in the range, and a
// version that's shared has the hash of those bytes.
pub spec fn is_true_to_pair(
  span: Span,
  checksums: Checksums,
  ours: Contents,
  theirs: Contents,
) -> Bool {
  (start, end) = (span.start, span.end)
  if span.votes.get(ours.voter) is some(:version(_))
      and span.votes.get(theirs.voter) is some(:version(_)) {
    vote = span.votes[ours.voter]
    0 <= start < end <= min(ours.bytes.size, theirs.bytes.size)
      and (vote == span.votes[theirs.voter]) == (ours.bytes[start..end] == theirs.bytes[start..end])
      and if is_shared(span.votes, vote) {
        checksums.get((start, vote)) is some(hash) and hash.has_input(ours.bytes[start..end])
      }
  }
}

pub spec fn Poll.fits(self, lengths: [Int]) -> Bool {
  every span in @ledger.spans { fit_lengths(span.votes, span.start, span.end, lengths) }
}

// Each copy's vote, or its reason for having none, is one that its length allows.
pub spec fn fit_lengths(cast: [Vote], start: Int, end: Int, lengths: [Int]) -> Bool {
  0 <= start < end and cast.size == lengths.size and every voter, vote in cast {
    match vote {
      :version(_) | :absent(:unreadable) => end <= lengths[voter]
      :absent(:past_end) => lengths[voter] <= start
      :absent(:unchecked) => end <= lengths[voter]
        and every other, length in lengths { other == voter or length <= start }
    }
  }
}

pub spec fn Poll.has_unreadable(self, voter: Int) -> Bool {
  any span in @ledger.spans { span.votes.get(voter) is some(:absent(:unreadable)) }
}

// Whether the copy's reading, if it has one, is its own bytes in the range.
spec fn is_read_from(readings: [Reading], start: Int, end: Int, held: Contents) -> Bool {
  if readings.get(held.voter) is some(:bytes(read_bytes)) {
    0 <= start < end <= held.bytes.size and read_bytes == held.bytes[start..end]
  }
}

// Records the vote on the bytes from where the ledger ends, up to `end`.
pub fn Poll.add(edit self, end: Int, readings: [Reading], take cast: List<Vote>) {
  require end > @ledger.size
  proved require cast == votes.cast(readings)
  claim @ledger.size == end
  claim every ours: Contents, theirs: Contents {
    if (old self).is_true_to(ours, theirs)
        and is_read_from(readings, old @ledger.size, end, ours)
        and is_read_from(readings, old @ledger.size, end, theirs) {
      @is_true_to(ours, theirs)
    }
  }

  claim every lengths: List<Int> {
    if (old self).fits(lengths) and fit_lengths(old cast, old @ledger.size, end, lengths) {
      @fits(lengths)
    }
  }

  claim every voter, reading in readings {
    if @has_unreadable(voter) {
      (old self).has_unreadable(voter) or reading is :absent(:unreadable)
    }
  }

  spec start = @ledger.size
  @ledger.record(end, cast)
  span = @ledger.spans.last() else panic("one was just recorded")
  hash_shared(edit @checksums, span, readings)

  // The earlier spans keep their checksums, and the last one's now reach `end`.
  prove every i in 0..@ledger.spans.size - 1 {
    @ledger.spans[i] == (old @ledger).spans[i] and @ledger.spans[i].start < span.start
  }

  prove every ours: Contents, theirs: Contents {
    if (old self).is_true_to(ours, theirs)
        and is_read_from(readings, start, end, ours)
        and is_read_from(readings, start, end, theirs) {
      is_true_to_pair(span, @checksums, ours, theirs)
    }
  }
}

fn hash_shared(edit checksums: Checksums, span: Span, readings: [Reading]) {
  proved require span.votes == votes.cast(readings)
  claim every key: (Int, Vote) {
    key.0 == span.start or identical(checksums.get(key), (old checksums).get(key))
  }

  claim every voter, vote in span.votes {
    if is_shared(span.votes, vote) and readings[voter] is :bytes(held) {
      has_added(checksums.get((span.start, vote)), (old checksums).get((span.start, vote)), held)
    }
  }

  for voter, vote in span.votes {
    invariant every key: (Int, Vote) {
      if key.0 == span.start
          and key.1 is :version(first)
          and first < voter
          and span.votes[first] == key.1
          and is_shared(span.votes, key.1) {
        readings[first] is :bytes(bytes)
          and has_added(checksums.get(key), (old checksums).get(key), bytes)
      } else {
        identical(checksums.get(key), (old checksums).get(key))
      }
    }

    if vote != :version(voter) or span.votes.count(other => other.agrees_with(vote)) < 2 {
      continue
    }

    :bytes(held) = readings[voter] else panic("a copy that voted was read")
    checksums.get_or_insert((span.start, vote), Sha256.new()).add(held)
  }
}

spec fn has_added(now: Sha256?, before: Sha256?, bytes: [u8]) -> Bool {
  now is some(hash) and match before {
    none => hash.has_input(bytes)
    some(earlier) => every input: List<u8> {
      if earlier.has_input(input) { hash.has_input(input + bytes) }
    }
  }
}

// For the rare case where some copies have changed, and the others can't be read again. The marked
// ones' votes become absent, so it no longer matters what they held.
pub fn Poll.withdraw(edit self, withdrawn: [Bool]) {
  claim @ledger.size == old @ledger.size
  claim every ours: Contents, theirs: Contents {
    if (old self).is_true_to(ours, theirs)
        or withdrawn.get(ours.voter) == true
        or withdrawn.get(theirs.voter) == true {
      @is_true_to(ours, theirs)
    }
  }

  claim every lengths: List<Int> {
    if (old self).fits(lengths) { @fits(lengths) }
  }

  claim every voter: Size {
    if @has_unreadable(voter) {
      (old self).has_unreadable(voter) or withdrawn.get(voter) == true
    }
  }

  @ledger.withdraw(withdrawn)
}
