// Records how the copies of one file voted, from its first byte on.
import ./votes { Vote }

// The bytes from `start` up to `end`, on all of which the copies voted the same way.
pub data Span { start: Int, end: Int, votes: List<Vote> }

pub fn Span.size(self) -> Int { @end - @start }

pub type Ledger { pub readonly spans: List<Span> = [], pub readonly size: Int = 0 }
  claim are_end_to_end(@spans, @size)
  claim every i in 0..@spans.size, j in 0..i { @spans[j].end <= @spans[i].start }

pub spec fn are_end_to_end(spans: [Span], size: Int) -> Bool {
  (every span in spans { span.start < span.end })
    and (every i in 1..spans.size { spans[i].start == spans[i - 1].end })
    and if spans.size == 0 {
      size == 0
    } else {
      spans[0].start == 0 and spans[spans.size - 1].end == size
    }
}

pub fn Ledger.new() -> Ledger { Ledger {} }

// Records the votes on the bytes from where the ledger ends, up to `end`.
pub fn Ledger.record(edit self, end: Int, take cast: List<Vote>) {
  require end > @size
  claim @size == end
  claim @spans.last() is some(last) and last.start <= old @size and last.votes == old cast
  claim every i, span in old @spans {
    @spans[i].start == span.start and @spans[i].end >= span.end and @spans[i].votes == span.votes
  }

  if @spans.last() is some(last) and last.votes == cast {
    @spans[@spans.size - 1].end = end
  } else {
    @spans.push(Span { start: @size, end, votes: cast })
  }

  @size = end
}

// Neighbors that come to have the same votes stay apart, since their checksums can't be joined.
pub fn Ledger.withdraw(edit self, withdrawn: [Bool]) {
  @spans = @spans.map(span => Span { ..span, votes: votes.without(span.votes, withdrawn) })
}

test "neighbors with the same votes become one span" {
  agreed: List<Vote> = [:version(0), :version(0)]
  split: List<Vote> = [:version(0), :version(1)]
  var ledger = Ledger.new()
  for (end, cast) in [(4, agreed), (8, agreed), (12, split), (13, agreed)] {
    ledger.record(end, cast)
  }

  expect ledger.spans.map(span => (span.start, span.end)) == [(0, 8), (8, 12), (12, 13)]
}
