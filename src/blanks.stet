// Notices where copies agree on a blank, though another has data there. If they win the vote, the
// copy that's called damaged may be the only good one.
import ./diagnosis { has_only_specks, is_blanked }
import ./ledger { Span }
import ./recipe { Step }
import ./votes { Reading, Vote }

// In some block of the span that begins at `start`, one version is blank where another has data.
data Blank { start: Int, blank: Vote, filled: Vote }

pub type Blanks { found: Set<Blank> = Set() }

pub fn Blanks.new() -> Blanks { Blanks {} }

// Takes what each copy holds in one of the span's votes.
pub fn Blanks.add(edit self, span: Span, readings: [Reading]) {
  for voter, blank in span.votes {
    // Any version that two copies hold may become the majority, if others are withdrawn.
    if blank != :version(voter) or span.votes.count(vote => vote == blank) < 2 { continue }

    :bytes(ours) = readings[voter] else panic("a copy that voted was read")
    for other, filled in span.votes {
      if other == voter or filled != :version(other) { continue }

      :bytes(theirs) = readings[other] else panic("a copy that voted was read")
      if is_blanked(ours, theirs) and not has_only_specks(ours, theirs) {
        @found.add(Blank { start: span.start, blank, filled })
      }
    }
  }
}

pub fn Blanks.outvote(self, voter: Size, step: Step) -> Bool {
  :source(source) = step.ruling else return false
  cast = step.span.votes
  @found.has(Blank { start: step.span.start, blank: cast[source], filled: cast[voter] })
}
