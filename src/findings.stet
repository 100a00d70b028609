// Says what's the matter with one replica's copy of a file.
import ./recipe { Recipe, Step }
import ./survey { Survey }
import ./votes { Vote }

pub type Finding =
  | damaged  // It was outvoted somewhere.
  | reprocessed
  | disputed  // It disagrees with another copy, and neither can be blamed.
  | unreadable
  | short
  | missing
  | link
  | unconfirmed  // Nothing contradicts it, but some of it isn't settled.

// An intact copy has no findings. The bytes are counted whether or not it seems reprocessed.
pub data Health {
  findings: List<Finding> = [],
  outvoted_bytes: Int = 0,
  disputed_bytes: Int = 0,
  unreadable_bytes: Int = 0,
}

pub fn health_of(survey: Survey, replica: Size) -> Health {
  require replica < survey.holdings.size
  claim result.findings.has(:missing) == (survey.holdings[replica] is :missing | :not_a_file)
  claim result.findings.has(:link) == (survey.holdings[replica] is :link(_))

  // A replica answers for its own copy's votes, and for no other's.
  claim if survey.holdings[replica] is :compared {
    every voter, owner in survey.voters {
      if owner == replica { is_account_of(result, survey.recipe, voter) }
    }
  } else {
    result.outvoted_bytes == 0 and result.findings is [:missing | :link | :unreadable]
  }

  match survey.holdings[replica] {
    :missing | :not_a_file => Health { findings: [:missing] }
    :link(_) => Health { findings: [:link] }
    :unusable(_) => Health {
      findings: [:unreadable],
      unreadable_bytes: known_length(survey, replica),
    }
    :compared => {
      voter = survey.voters.find(replica) else panic("a copy that was compared has voted")
      var health = health_of_voter(survey.recipe, voter)
      if survey.recipe.size == 0 and not survey.is_settled() { health.findings.push(:unconfirmed) }
      health
    }
  }
}

// Whether the replica's copy is called damaged, though it has data where the trusted bytes are
// blank.
pub fn has_lost_to_blanks(survey: Survey, replica: Size) -> Bool {
  voter = survey.voters.find(replica) else return false
  survey.recipe.steps.any(step => survey.blanks.outvote(voter, step))
    and health_of(survey, replica).findings.has(:damaged)
}

spec fn is_account_of(health: Health, recipe: Recipe, voter: Int) -> Bool {
  health.outvoted_bytes == outvoted_bytes(recipe.steps, voter)
    and health.unreadable_bytes == unreadable_bytes(recipe.steps, voter)
    and health.findings.has(:unreadable) == recipe.steps.any(step => is_unreadable(step, voter))
    and health.findings.has(:damaged)
      == (recipe.steps.any(step => is_outvoted(step, voter))
        and not health.findings.has(:reprocessed))
    and health.findings.has(:reprocessed) == (recipe.diagnosis.signs.get(voter) is some(some(_)))
}

spec fn outvoted_bytes(steps: [Step], voter: Int) -> Int {
  steps.sum(step => if is_outvoted(step, voter) { step.span.end - step.span.start } else { 0 })
}

spec fn unreadable_bytes(steps: [Step], voter: Int) -> Int {
  steps.sum(step => if is_unreadable(step, voter) { step.span.end - step.span.start } else { 0 })
}

spec fn is_outvoted(step: Step, voter: Int) -> Bool {
  cast = step.span.votes
  cast.get(voter) is some(:version(_))
    and step.ruling is :source(source)
    and cast.get(source) != cast.get(voter)
}

spec fn is_unreadable(step: Step, voter: Int) -> Bool {
  step.span.votes.get(voter) is some(:absent(:unreadable))
}

// A copy that couldn't even be looked up isn't known to have any bytes.
fn known_length(survey: Survey, replica: Size) -> Int {
  survey.metadata[survey.voters.find(replica) else return 0].size
}

fn health_of_voter(recipe: Recipe, voter: Size) -> Health {
  claim is_account_of(result, recipe, voter)
  claim not result.findings.has(:missing) and not result.findings.has(:link)

  var health = Health {}
  for done, step in recipe.steps {
    invariant health.outvoted_bytes == outvoted_bytes(recipe.steps[..done], voter)
    invariant health.unreadable_bytes == unreadable_bytes(recipe.steps[..done], voter)
    invariant health.findings.has(:unreadable)
      == recipe.steps[..done].any(earlier => is_unreadable(earlier, voter))
    invariant health.findings.has(:damaged)
      == recipe.steps[..done].any(earlier => is_outvoted(earlier, voter))
    invariant every found in health.findings { found is not :missing | :link | :reprocessed }

    finding = finding_in(recipe, step, voter) else continue
    health.findings.push_unique(finding)
    if finding is :damaged { health.outvoted_bytes += step.span.size() }
    if finding is :disputed { health.disputed_bytes += step.span.size() }
    if finding is :unreadable { health.unreadable_bytes += step.span.size() }
  }

  // Reprocessing explains any difference, but not a read error.
  if recipe.diagnosis.seems_reprocessed(voter) {
    health.findings.retain(finding => finding is :unreadable)
    health.findings.push(:reprocessed)
  }

  health
}

fn finding_in(recipe: Recipe, step: Step, voter: Size) -> Finding? {
  // A disk is only blamed for bytes that it really gave, and that a trusted majority contradicts.
  claim (result == :damaged)
    == (step.span.votes[voter] is :version(_)
      and step.ruling is :source(source)
      and step.span.votes[source] != step.span.votes[voter])

  cast = step.span.votes
  match cast[voter] {
    :absent(:unreadable) => :unreadable
    :absent(:unchecked) => :unconfirmed
    :absent(:past_end) => if an_original_goes_on(recipe, cast) { :short } else { none }
    :version(_) => match step.ruling {
      :source(source) => if cast[source] == cast[voter] { none } else { :damaged }
      :unsettled(_) => {
        is_disputed = cast.any(other => other.is_cast() and other != cast[voter])
        if is_disputed { :disputed } else { :unconfirmed }
      }
    }
  }
}

// A copy isn't short just because reprocessing made another one longer.
fn an_original_goes_on(recipe: Recipe, cast: [Vote]) -> Bool {
  for voter, vote in cast {
    if vote != :absent(:past_end) and not recipe.diagnosis.seems_reprocessed(voter) { return true }
  }

  false
}
