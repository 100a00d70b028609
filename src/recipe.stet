// Turns a file's votes into a recipe, which names a source for each range or says why there's none.
import ./defeats { Defeats, lost_together }
import ./diagnosis { Diagnosis }
import ./ledger { Ledger, Span, are_end_to_end }
import ./votes { Vote, is_trusted, majority }

pub type Doubt =
  | too_few_copies  // Fewer than two could be read.
  | no_majority
  | may_be_reprocessed  // There's a majority, but it may not hold the original.

// A source is a position in the span's votes.
pub type Ruling = source(Size) | unsettled(Doubt)

pub data Step { span: Span, ruling: Ruling }

// No other module can make or change a recipe, so these claims hold for each one that's written.
pub type Recipe {
  pub readonly size: Int,
  pub readonly steps: List<Step>,
  pub readonly diagnosis: Diagnosis,
}
  claim are_end_to_end(@steps.map(step => step.span), @size)
  claim every step in @steps {
    if step.ruling is :source(voter) { is_fit_source(voter, step.span.votes, @diagnosis) }
  }

  // Copies that were outvoted together never settle another range by themselves.
  claim every step in @steps, other in @steps {
    if step.ruling is :source(voter) { not lost_together(voter, step.span.votes, other.span.votes) }
  }

spec fn is_fit_source(voter: Size, cast: [Vote], diagnosis: Diagnosis) -> Bool {
  voter < cast.size
    and is_trusted(cast, cast[voter])
    and not diagnosis.seems_reprocessed(voter)
    and not diagnosis.suspects.has(voter)
    and is_seconded(voter, cast, diagnosis)
    and every pair in diagnosis.rivals {
      if sides_with(cast, cast[voter], pair.0, pair.1) {
        diagnosis.seems_reprocessed(pair.1) and not diagnosis.seems_reprocessed(pair.0)
      }
    }
}

// A copy that was rewritten throughout is never the only witness.
spec fn is_seconded(voter: Size, cast: [Vote], diagnosis: Diagnosis) -> Bool {
  any other, vote in cast {
    other != voter
      and cast.get(voter) == vote
      and diagnosis.signs.get(other) is not some(some(:rewritten_throughout))
  }
}

spec fn sides_with(cast: [Vote], chosen: Vote, ally: Size, opponent: Size) -> Bool {
  cast.get(ally) == chosen and cast.get(opponent) is some(:version(_)) and cast[opponent] != chosen
}

pub fn Recipe.new(ledger: Ledger, diagnosis: Diagnosis) -> Recipe {
  require every span in ledger.spans { span.votes.size == diagnosis.signs.size }
  claim result.size == ledger.size and result.diagnosis == diagnosis
  claim result.steps.map(step => step.span) == ledger.spans

  // A range is only unsettled if no copy will do.
  claim every step in result.steps, voter in 0..diagnosis.signs.size {
    if is_fit_source(voter, step.span.votes, diagnosis)
        and not ledger.spans.any(other => lost_together(voter, step.span.votes, other.votes)) {
      step.ruling is :source(_)
    }
  }

  sources = best_sources_first(ledger, diagnosis.signs.size)
  defeats = Defeats.new(ledger.spans)
  steps = ledger.spans.map(span => Step {
    span,
    ruling: rule_on(span.votes, sources, diagnosis, defeats),
  })

  Recipe { size: ledger.size, steps, diagnosis }
}

// A copy that was right most often is the likeliest to read well again during the rebuild.
fn best_sources_first(ledger: Ledger, copy_count: Size) -> List<Size> {
  claim every voter in result { voter < copy_count }
  claim every voter in 0..copy_count { result.has(voter) }

  var trusted_bytes = List.filled(copy_count, 0)
  for span in ledger.spans {
    winner = majority(span.votes) else continue
    for voter, vote in span.votes {
      if vote == winner { trusted_bytes[voter] += span.size() }
    }
  }

  voters: List<Size> = List.filled_by(copy_count, voter => voter)
  voters.sorted_by(voter => -trusted_bytes[voter])
}

// Picks the first of `sources` that's in the majority, and seems to be an original.
fn rule_on(cast: [Vote], sources: [Size], diagnosis: Diagnosis, defeats: Defeats) -> Ruling {
  require every voter in sources { voter < cast.size }
  claim if result is :source(voter) {
    is_fit_source(voter, cast, diagnosis) and not defeats.has_side_of(voter, cast)
  }

  claim every voter in sources {
    if is_fit_source(voter, cast, diagnosis) and not defeats.has_side_of(voter, cast) {
      result is :source(_)
    }
  }

  if cast.count(vote => vote.is_cast()) < 2 { return :unsettled(:too_few_copies) }
  winner = majority(cast) else return :unsettled(:no_majority)
  prove every voter in sources {
    if is_trusted(cast, cast[voter]) { cast[voter] == winner }
  } by {
    votes.two_versions_are_never_both_trusted(cast, cast[voter], winner)
  }

  if may_splice(cast, winner, diagnosis) { return :unsettled(:may_be_reprocessed) }

  source = sources.first_where(voter => {
    cast[voter] == winner and diagnosis.seems_original(voter) and has_second(voter, cast, diagnosis)
  })

  if source is some(voter) and not defeats.has_side_of(voter, cast) { return :source(voter) }
  :unsettled(:may_be_reprocessed)
}

// A copy that was rewritten throughout is no second, since the bytes may have come from it.
fn has_second(voter: Size, cast: [Vote], diagnosis: Diagnosis) -> Bool {
  for other, vote in cast {
    if other != voter and vote == cast[voter] and diagnosis.signs[other] != :rewritten_throughout {
      return true
    }
  }

  false
}

// One edition may only outvote another if it's clear that the loser is the reprocessed one.
// Otherwise each could win a part of the file, as when a third copy was only half overwritten.
fn may_splice(cast: [Vote], winner: Vote, diagnosis: Diagnosis) -> Bool {
  diagnosis.rivals.any(((ours, theirs)) => {
    outvotes = cast.get(ours) == winner
      and cast.get(theirs) is some(vote)
      and vote.is_cast()
      and vote != winner
    outvotes and (diagnosis.seems_reprocessed(ours) or not diagnosis.seems_reprocessed(theirs))
  })
}

pub proof fn never_sides_with_both_of_two_editions(recipe: Recipe, a: Size, b: Size) {
  require recipe.diagnosis.rivals.has((a, b))
  claim not (recipe.steps.any(step => prefers(step, a, b))
    and recipe.steps.any(step => prefers(step, b, a)))
}

spec fn prefers(step: Step, ally: Size, opponent: Size) -> Bool {
  step.ruling is :source(voter)
    and step.span.votes.get(voter) is some(chosen)
    and sides_with(step.span.votes, chosen, ally, opponent)
}

pub proof fn every_byte_is_in_exactly_one_step(recipe: Recipe, byte: Int) {
  claim recipe.steps.count(step => step.span.start <= byte < step.span.end)
    == if 0 <= byte < recipe.size { 1 } else { 0 }

  end_to_end_covers_once(recipe.steps, recipe.size, byte)
}

proof fn end_to_end_covers_once(steps: [Step], size: Int, byte: Int) {
  require are_end_to_end(steps.map(step => step.span), size)
  claim size >= 0
  claim steps.count(step => step.span.start <= byte < step.span.end)
    == if 0 <= byte < size { 1 } else { 0 }

  if steps.last() is some(last) {
    end_to_end_covers_once(steps[..steps.size - 1], last.span.start, byte)
  }
}
