// Turns a file's votes into a recipe, which names a source for each range or says why there's none.
import ./ledger { Ledger, Span, are_end_to_end }
import ./votes { Vote, is_trusted, majority }

pub type Doubt =
  | too_few_copies  // Fewer than two could be read.
  | no_majority

// A source is a position in the span's votes.
pub type Ruling = source(Size) | unsettled(Doubt)

pub data Step { span: Span, ruling: Ruling }

// No other module can make or change a recipe, so these claims hold for each one that's written.
pub type Recipe { pub readonly size: Int, pub readonly steps: List<Step> }
  claim are_end_to_end(@steps.map(step => step.span), @size)
  claim every step in @steps { is_sound(step.ruling, step.span.votes) }

spec fn is_sound(ruling: Ruling, cast: [Vote]) -> Bool {
  if ruling is :source(voter) { voter < cast.size and is_trusted(cast, cast[voter]) }
}

pub fn Recipe.new(ledger: Ledger, copy_count: Size) -> Recipe {
  require every span in ledger.spans { span.votes.size == copy_count }
  claim result.size == ledger.size
  claim result.steps.map(step => step.span) == ledger.spans

  sources = best_sources_first(ledger, copy_count)
  steps = ledger.spans.map(span => Step { span, ruling: rule_on(span.votes, sources) })
  Recipe { size: ledger.size, steps }
}

// A copy that was right most often is the likeliest to read well again during the rebuild.
fn best_sources_first(ledger: Ledger, copy_count: Size) -> List<Size> {
  claim every voter in result { voter < copy_count }
  claim every voter in 0..copy_count { result.has(voter) }

  var trusted_bytes = List.filled(copy_count, 0)
  for span in ledger.spans {
    winner = majority(span.votes) else continue
    for voter, vote in span.votes {
      if vote == winner { trusted_bytes[voter] += span.size() }
    }
  }

  voters: List<Size> = List.filled_by(copy_count, voter => voter)
  voters.sorted_by(voter => -trusted_bytes[voter])
}

// Picks the first of `sources` that's in the majority.
fn rule_on(cast: [Vote], sources: [Size]) -> Ruling {
  require every voter in sources { voter < cast.size }
  claim is_sound(result, cast)
  claim (result is :source(_)) == sources.any(voter => is_trusted(cast, cast[voter]))

  if cast.count(vote => vote.is_cast()) < 2 { return :unsettled(:too_few_copies) }
  winner = majority(cast) else return :unsettled(:no_majority)
  :source(sources.first_where(voter => cast[voter] == winner) else panic("a copy cast that vote"))
}

pub proof fn every_byte_is_in_exactly_one_step(recipe: Recipe, byte: Int) {
  claim recipe.steps.count(step => step.span.start <= byte < step.span.end)
    == if 0 <= byte < recipe.size { 1 } else { 0 }

  end_to_end_covers_once(recipe.steps, recipe.size, byte)
}

proof fn end_to_end_covers_once(steps: [Step], size: Int, byte: Int) {
  require are_end_to_end(steps.map(step => step.span), size)
  claim size >= 0
  claim steps.count(step => step.span.start <= byte < step.span.end)
    == if 0 <= byte < size { 1 } else { 0 }

  if steps.last() is some(last) {
    end_to_end_covers_once(steps[..steps.size - 1], last.span.start, byte)
  }
}
