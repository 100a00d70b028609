// Takes the votes on one file, from its first byte on, and hashes what the copies agree on.
//
// In the claims, `copies` has the whole contents of each copy. They only know the length of one
// that's marked in `withdrawn`, which may have changed while it was read.
import sha256 { Sha256 }
import ./ledger { Ledger, Span }
import ./votes { Absence, Reading, Vote, is_shared, stands }

// Has the hash of each version that two or more copies hold, by its span's start and their vote.
// Any of them may become the majority, if other copies are withdrawn.
pub type Checksums = Map<(Int, Vote), Sha256>

pub type Poll { pub readonly ledger: Ledger, pub readonly checksums: Checksums = Map() }
  claim every key, _ in @checksums { key.0 < @ledger.size }

pub fn Poll.new() -> Poll { Poll { ledger: Ledger.new() } }

pub spec fn Poll.is_true_to(self, copies: [List<u8>], withdrawn: [Bool]) -> Bool {
  every span in @ledger.spans {
    are_votes_on(span.votes, span.start, span.end, copies, withdrawn)
      and has_checksums(@checksums, span, copies, withdrawn)
  }
}

pub spec fn Poll.has_unreadable(self, voter: Int) -> Bool {
  any span in @ledger.spans { span.votes.get(voter) is some(:absent(:unreadable)) }
}

// Two copies that vote do so together exactly when they hold the same bytes in the range.
pub spec fn are_votes_on(
  cast: [Vote],
  start: Int,
  end: Int,
  copies: [List<u8>],
  withdrawn: [Bool],
) -> Bool {
  0 <= start < end
    and cast.size == copies.size
    and (every voter, vote in cast {
      match vote {
        :version(_) => end <= copies[voter].size
        :absent(why) => is_true_reason(why, voter, start, end, copies)
      }
    })
    and every a in 0..cast.size, b in 0..cast.size {
      if cast[a] is :version(_)
          and cast[b] is :version(_)
          and stands(a, withdrawn)
          and stands(b, withdrawn) {
        (cast[a] == cast[b]) == (copies[a][start..end] == copies[b][start..end])
      }
    }
}

spec fn is_true_reason(why: Absence, voter: Int, start: Int, end: Int, copies: [List<u8>]) -> Bool {
  require 0 <= voter < copies.size

  match why {
    :unreadable => end <= copies[voter].size
    :past_end => copies[voter].size <= start
    :unchecked => end <= copies[voter].size
      and every other, held in copies { other == voter or held.size <= start }
  }
}

pub spec fn has_checksums(
  checksums: Checksums,
  span: Span,
  copies: [List<u8>],
  withdrawn: [Bool],
) -> Bool {
  every voter, vote in span.votes {
    if is_shared(span.votes, vote) and stands(voter, withdrawn) {
      voter < copies.size
        and 0 <= span.start <= span.end <= copies[voter].size
        and checksums.get((span.start, vote)) is some(hash)
        and hash.has_input(copies[voter][span.start..span.end])
    }
  }
}

pub spec fn are_read_from(
  readings: [Reading],
  start: Int,
  end: Int,
  copies: [List<u8>],
  withdrawn: [Bool],
) -> Bool {
  0 <= start < end and readings.size == copies.size and every voter, reading in readings {
    match reading {
      :bytes(held) => end <= copies[voter].size
        and if stands(voter, withdrawn) { held == copies[voter][start..end] }
      :absent(why) => is_true_reason(why, voter, start, end, copies)
    }
  }
}

// Records the vote on the bytes from where the ledger ends, up to `end`.
pub fn Poll.add(edit self, end: Int, readings: [Reading], take cast: List<Vote>) {
  require end > @ledger.size
  proved require cast == votes.cast(readings)
  claim @ledger.size == end
  claim every copies: List<List<u8>>, withdrawn: List<Bool> {
    if (old self).is_true_to(copies, withdrawn)
        and are_read_from(readings, old @ledger.size, end, copies, withdrawn) {
      @is_true_to(copies, withdrawn)
    }
  }

  claim every voter, reading in readings {
    if @has_unreadable(voter) {
      (old self).has_unreadable(voter) or reading is :absent(:unreadable)
    }
  }

  spec start = @ledger.size
  @ledger.record(end, cast)
  span = @ledger.spans.last() else panic("one was just recorded")
  hash_shared(edit @checksums, span, readings)

  // The earlier spans keep their checksums, and the last one's now reach `end`.
  prove every i in 0..@ledger.spans.size - 1 {
    @ledger.spans[i] == (old @ledger).spans[i] and @ledger.spans[i].start < span.start
  }

  prove every copies: List<List<u8>>, withdrawn: List<Bool> {
    if (old self).is_true_to(copies, withdrawn)
        and are_read_from(readings, start, end, copies, withdrawn) {
      has_checksums(@checksums, span, copies, withdrawn)
    }
  }
}

fn hash_shared(edit checksums: Checksums, span: Span, readings: [Reading]) {
  proved require span.votes == votes.cast(readings)
  claim every key: (Int, Vote) {
    key.0 == span.start or identical(checksums.get(key), (old checksums).get(key))
  }

  claim every voter, vote in span.votes {
    if is_shared(span.votes, vote) and readings[voter] is :bytes(held) {
      has_added(checksums.get((span.start, vote)), (old checksums).get((span.start, vote)), held)
    }
  }

  for voter, vote in span.votes {
    invariant every key: (Int, Vote) {
      if key.0 == span.start
          and key.1 is :version(first)
          and first < voter
          and span.votes[first] == key.1
          and is_shared(span.votes, key.1) {
        readings[first] is :bytes(bytes)
          and has_added(checksums.get(key), (old checksums).get(key), bytes)
      } else {
        identical(checksums.get(key), (old checksums).get(key))
      }
    }

    if vote != :version(voter) or span.votes.count(other => other.agrees_with(vote)) < 2 {
      continue
    }

    :bytes(held) = readings[voter] else panic("a copy that voted was read")
    checksums.get_or_insert((span.start, vote), Sha256.new()).add(held)
  }
}

spec fn has_added(now: Sha256?, before: Sha256?, bytes: [u8]) -> Bool {
  now is some(hash) and match before {
    none => hash.has_input(bytes)
    some(earlier) => every input: List<u8> {
      if earlier.has_input(input) { hash.has_input(input + bytes) }
    }
  }
}

// Makes the marked copies' votes absent, without reading the others again.
pub fn Poll.withdraw(edit self, withdrawn: [Bool]) {
  claim @ledger.size == old @ledger.size
  claim every copies: List<List<u8>> {
    if (old self).is_true_to(copies, withdrawn) { @is_true_to(copies, []) }
  }

  claim every voter: Size {
    if stands(voter, withdrawn) and @has_unreadable(voter) { (old self).has_unreadable(voter) }
  }

  @ledger.withdraw(withdrawn)
}
