// Takes the votes on one file, from its first byte on, and hashes what each majority holds.
//
// In the claims, `copies` has the whole contents of each copy.
import sha256 { Sha256 }
import ./ledger { Ledger, Span }
import ./votes { Absence, Reading, Vote, is_trusted }

// `checksums` has the hash of the majority's bytes in each span that has one, by the span's start.
pub type Poll { pub readonly ledger: Ledger, pub readonly checksums: Map<Int, Sha256> = Map() }
  claim every start, _ in @checksums { start < @ledger.size }

pub fn Poll.new() -> Poll { Poll { ledger: Ledger.new() } }

pub spec fn Poll.is_true_to(self, copies: [List<u8>]) -> Bool {
  every span in @ledger.spans {
    are_votes_on(span.votes, span.start, span.end, copies)
      and is_checksum_of(@checksums.get(span.start), span, copies)
  }
}

pub spec fn Poll.has_unreadable(self, voter: Int) -> Bool {
  any span in @ledger.spans { span.votes.get(voter) is some(:absent(:unreadable)) }
}

// Two copies that vote do so together exactly when they hold the same bytes in the range.
pub spec fn are_votes_on(cast: [Vote], start: Int, end: Int, copies: [List<u8>]) -> Bool {
  0 <= start < end
    and cast.size == copies.size
    and (every voter, vote in cast {
      match vote {
        :version(_) => end <= copies[voter].size
        :absent(why) => is_excused(why, voter, start, end, copies)
      }
    })
    and every a in 0..cast.size, b in 0..cast.size {
      if cast[a] is :version(_) and cast[b] is :version(_) {
        (cast[a] == cast[b]) == (copies[a][start..end] == copies[b][start..end])
      }
    }
}

spec fn is_excused(why: Absence, voter: Int, start: Int, end: Int, copies: [List<u8>]) -> Bool {
  require 0 <= voter < copies.size

  match why {
    :unreadable => end <= copies[voter].size
    :past_end => copies[voter].size <= start
    :unchecked => end <= copies[voter].size
      and every other, held in copies { other == voter or held.size <= start }
  }
}

pub spec fn is_checksum_of(checksum: Sha256?, span: Span, copies: [List<u8>]) -> Bool {
  every voter, vote in span.votes {
    if is_trusted(span.votes, vote) {
      voter < copies.size
        and 0 <= span.start <= span.end <= copies[voter].size
        and checksum is some(hash)
        and hash.has_input(copies[voter][span.start..span.end])
    }
  }
}

pub spec fn are_read_from(readings: [Reading], start: Int, end: Int, copies: [List<u8>]) -> Bool {
  0 <= start < end and readings.size == copies.size and every voter, reading in readings {
    match reading {
      :bytes(held) => end <= copies[voter].size and held == copies[voter][start..end]
      :absent(why) => is_excused(why, voter, start, end, copies)
    }
  }
}

// Records the vote on the bytes from where the ledger ends, up to `end`.
pub fn Poll.add(edit self, end: Int, readings: [Reading], take cast: List<Vote>) {
  require end > @ledger.size
  proved require cast == votes.cast(readings)
  claim @ledger.size == end
  claim every copies: List<List<u8>> {
    if (old self).is_true_to(copies) and are_read_from(readings, old @ledger.size, end, copies) {
      @is_true_to(copies)
    }
  }

  claim every voter, reading in readings {
    if @has_unreadable(voter) {
      (old self).has_unreadable(voter) or reading is :absent(:unreadable)
    }
  }

  spec start = @ledger.size
  agreed = agreed_bytes(readings, cast)
  @ledger.record(end, cast)
  span = @ledger.spans.last() else panic("one was just recorded")
  bytes = agreed else return
  @checksums.get_or_insert(span.start, Sha256.new()).add(bytes)

  // The earlier spans keep their checksums, and the last one's now reaches `end`.
  spec hash = @checksums[span.start]
  prove every i in 0..@ledger.spans.size - 1 {
    @ledger.spans[i] == (old @ledger).spans[i] and @ledger.spans[i].start < span.start
  }

  prove every copies: List<List<u8>>, voter: Size {
    if (old self).is_true_to(copies)
        and are_read_from(readings, start, end, copies)
        and voter < span.votes.size
        and is_trusted(span.votes, span.votes[voter]) {
      0 <= span.start and hash.has_input(copies[voter][span.start..end])
    }
  }
}

// What the majority holds, if there is one.
fn agreed_bytes(readings: [Reading], cast: [Vote]) -> [u8]? {
  proved require cast == votes.cast(readings)
  claim every voter, vote in cast {
    if is_trusted(cast, vote) { readings[voter] is :bytes(held) and result == held }
  }

  winner = try votes.majority(cast)
  prove every vote in cast {
    if is_trusted(cast, vote) { vote == winner }
  } by {
    votes.two_versions_are_never_both_trusted(cast, vote, winner)
  }

  :bytes(agreed) = readings[try cast.find(winner)] else panic("an absent vote can't win")
  agreed
}
