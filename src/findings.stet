// Says what's the matter with one replica's copy of a file.
import ./recipe { Recipe, Step }
import ./survey { Survey }
import ./votes { Vote }

pub type Finding =
  | damaged  // It was outvoted somewhere.
  | reprocessed
  | disputed  // It disagrees with another copy, and neither can be blamed.
  | unreadable
  | short
  | missing
  | link
  | unconfirmed  // Nothing contradicts it, but some of it isn't settled.

// An intact copy has no findings. The bytes are counted whether or not it seems reprocessed.
pub data Health {
  findings: List<Finding> = [],
  outvoted_bytes: Int = 0,
  disputed_bytes: Int = 0,
  unreadable_bytes: Int = 0,
}

pub fn health_of(survey: Survey, replica: Size) -> Health {
  match survey.holdings[replica] {
    :missing | :not_a_file => Health { findings: [:missing] }
    :link(_) => Health { findings: [:link] }
    :unusable(_) => Health {
      findings: [:unreadable],
      unreadable_bytes: known_length(survey, replica),
    }
    :compared => {
      voter = survey.voters.find(replica) else panic("a copy that was compared has voted")
      if survey.recipe.size == 0 and not survey.is_settled() {
        return Health { findings: [:unconfirmed] }
      }

      health_of_voter(survey.recipe, voter)
    }
  }
}

// A copy that couldn't even be looked up isn't known to have any bytes.
fn known_length(survey: Survey, replica: Size) -> Int {
  voter = survey.voters.find(replica) else return 0
  beyond = survey.recipe.steps.first_where(step => step.span.votes[voter] == :absent(:past_end))
  beyond?.span.start else survey.recipe.size
}

fn health_of_voter(recipe: Recipe, voter: Size) -> Health {
  var health = Health {}
  for step in recipe.steps {
    finding = finding_in(recipe, step, voter) else continue
    health.findings.push_unique(finding)
    if finding is :damaged { health.outvoted_bytes += step.span.size() }
    if finding is :disputed { health.disputed_bytes += step.span.size() }
    if finding is :unreadable { health.unreadable_bytes += step.span.size() }
  }

  // Reprocessing explains any difference, but not a read error.
  if recipe.diagnosis.seems_reprocessed(voter) {
    health.findings.retain(finding => finding is :unreadable)
    health.findings.push(:reprocessed)
  }

  health
}

fn finding_in(recipe: Recipe, step: Step, voter: Size) -> Finding? {
  // A disk is only blamed for bytes that it really gave, and that a trusted majority contradicts.
  claim (result == :damaged)
    == (step.span.votes[voter] is :version(_)
      and step.ruling is :source(source)
      and step.span.votes[source] != step.span.votes[voter])

  cast = step.span.votes
  match cast[voter] {
    :absent(:unreadable) => :unreadable
    :absent(:unchecked) => :unconfirmed
    :absent(:past_end) => if an_original_goes_on(recipe, cast) { :short } else { none }
    :version(_) => match step.ruling {
      :source(source) => if cast[source] == cast[voter] { none } else { :damaged }
      :unsettled(_) => {
        is_disputed = cast.any(other => other.is_cast() and other != cast[voter])
        if is_disputed { :disputed } else { :unconfirmed }
      }
    }
  }
}

// A copy isn't short just because reprocessing made another one longer.
fn an_original_goes_on(recipe: Recipe, cast: [Vote]) -> Bool {
  for voter, vote in cast {
    if vote != :absent(:past_end) and not recipe.diagnosis.seems_reprocessed(voter) { return true }
  }

  false
}
