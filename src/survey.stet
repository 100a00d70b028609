// Surveys one file: finds its copy in each replica, compares them and works out its recipe.
import io
import sha256 { sha256_of }
import unix { Metadata }
import ./blanks { Blanks }
import ./compare { Comparison, Sizes, compare, is_fair }
import ./diagnosis { Sign }
import ./ledger { Span }
import ./poll { Checksums, Poll, fit_lengths, is_true_to_pair }
import ./recipe { Recipe, Step }
import ./replicas { Replica }
import ./roll { Holding, Roll, are_voters_of, replicas_of }
import ./stalls { GivenUp, Stalls }
import ./voters { Contents, all_hold }
import ./votes

// `holdings` and `given_up` have an item for each replica. `voters` gives the replica behind each
// vote, and `metadata` the length and identity of its copy.
pub type Survey {
  pub readonly path: Text,
  pub readonly holdings: List<Holding>,
  pub readonly given_up: List<GivenUp?>,
  pub readonly voters: List<Size>,
  pub readonly metadata: List<Metadata>,
  pub readonly recipe: Recipe,
  pub readonly blanks: Blanks,
  checksums: Checksums,
}
  claim are_voters_of(@voters, @holdings)
  claim @metadata.size == @voters.size and @recipe.diagnosis.signs.size == @voters.size
  claim @recipe.size == (@metadata.map(file => file.size).max() else 0)
  claim every step in @recipe.steps { step.span.votes.size == @voters.size }

// A file with no bytes has no range to vote on, but it still takes two copies to say that it's
// empty.
pub fn Survey.is_settled(self) -> Bool {
  @recipe.steps.all(step => step.ruling is :source(_))
    and @holdings.count(holding => holding is :compared) >= 2
}

// Returns why the replica's copy seems reprocessed, if it does.
pub fn Survey.sign_of(self, replica: Size) -> Sign? {
  @recipe.diagnosis.signs[try @voters.find(replica)]
}

// Returns the replica whose copy is `file`, under whatever name.
pub fn Survey.replica_with(self, file: Metadata) -> Size? {
  @voters[try @metadata.find_where(other => other.is_same_file(file))]
}

// An aging disk may not give the same bytes twice, so a rebuild should check them against this.
pub fn Survey.checksum_of(self, step: Step) -> [u8; 32]? {
  claim every copies: List<List<u8>> {
    if @is_true_to(copies) and @recipe.steps.has(step) and step.ruling is :source(voter) {
      result is some(digest)
        and digest == sha256_of(copies[@voters[voter]][step.span.start..step.span.end])
    }
  } by {
    if step.ruling is :source(source)
        and @checksums.get((step.span.start, step.span.votes[source])) is some(hash) {
      hash.digest_matches_spec(copies[@voters[source]][step.span.start..step.span.end])
    }
  }

  :source(chosen) = step.ruling else return none
  key = (step.span.start, step.span.votes[chosen])
  (@checksums.get(key) else panic("a step with a source has a majority")).digest()
}

// Whether `copies`, which has an item for each replica, agrees with all that was read from them.
spec fn Survey.was_read_from(self, names: [Text], copies: [List<u8>]) -> Bool {
  names.size == @holdings.size
    and copies.size == @holdings.size
    and every voter, replica in @voters {
      copies[replica].size == @metadata[voter].size
        and if @holdings[replica] is :compared { io.holds(names[replica], copies[replica]) }
    }
}

pub spec fn Survey.is_true_to(self, copies: [List<u8>]) -> Bool {
  copies.size == @holdings.size and every step in @recipe.steps {
    is_true_to_all(step.span, @checksums, by_voter(@voters, copies))
  }
}

// Here `copies` has an item for each voter.
spec fn is_true_to_all(span: Span, checksums: Checksums, copies: [List<u8>]) -> Bool {
  fit_lengths(span.votes, span.start, span.end, copies.map(held => held.size))
    and every a in 0..copies.size, b in 0..copies.size {
      is_true_to_pair(span, checksums, contents_of(a, copies), contents_of(b, copies))
    }
}

spec fn contents_of(voter: Size, copies: [List<u8>]) -> Contents {
  Contents { voter, bytes: copies.get(voter) else [] }
}

spec fn is_poll_of(taken: Poll, copies: [List<u8>]) -> Bool {
  every span in taken.ledger.spans { is_true_to_all(span, taken.checksums, copies) }
}

// The harm that a vote guards against: being sent to bytes that no other voter's replica holds.
pub proof fn Survey.source_has_a_witness(self, step: Step, voter: Size, copies: [List<u8>]) {
  require @is_true_to(copies), @recipe.steps.has(step), step.ruling == :source(voter)
  claim has_witness(@voters[voter], @voters, step.span.start, step.span.end, copies)

  cast = step.span.votes
  votes.a_trusted_vote_has_a_second(cast, voter)

  // Without these, the proof takes a long search.
  (start, end) = (step.span.start, step.span.end)
  prove every other, replica in @voters {
    is_true_to_pair(
      step.span,
      @checksums,
      Contents { voter, bytes: copies[@voters[voter]] },
      Contents { voter: other, bytes: copies[replica] },
    )
  }

  // Each copy that voted with the source holds its bytes.
  prove every other, replica in @voters {
    if cast[other] == cast[voter] {
      0 <= start < end <= copies[replica].size
        and copies[replica][start..end] == copies[@voters[voter]][start..end]
    }
  }
}

pub spec fn has_witness(
  source: Int,
  voters: [Size],
  start: Int,
  end: Int,
  copies: [List<u8>],
) -> Bool {
  copies.get(source) is some(ours) and 0 <= start < end <= ours.size and any other in voters {
    other != source
      and copies.get(other) is some(theirs)
      and end <= theirs.size
      and theirs[start..end] == ours[start..end]
  }
}

spec fn by_voter(voters: [Size], copies: [List<u8>]) -> List<List<u8>> {
  voters.map(replica => copies.get(replica) else [])
}

// `stalls` has an item for each replica, which is kept from one file to the next.
pub fn survey_file(replicas: [Replica], path: Str, sizes: Sizes, edit stalls: [Stalls]) -> Survey {
  claim if succeeds {
    result.path == path and result.holdings.size == replicas.size
  }

  claim never uses files except [files.read]
  claim every copies: List<List<u8>> {
    if succeeds
        and result.was_read_from(
          replicas.map(replica => replica.locate(path)).map(at => at.display()),
          copies,
        ) {
      result.is_true_to(copies)
    }
  }

  var roll = Roll.call(replicas, path)
  for edit row in stalls { row.start_copy() }
  comparison = take_votes(edit roll, sizes, edit stalls)

  // What's true of every two copies is true of them all.
  prove every copies: List<List<u8>> {
    if all_hold(roll.voters.all, copies) { is_poll_of(comparison.poll, copies) }
  } by {
    prove copies.map(held => held.size) == roll.voters.all.map(voter => voter.metadata.size)
    prove every a in 0..copies.size, b in 0..copies.size {
      comparison.poll.is_true_to(contents_of(a, copies), contents_of(b, copies))
    }
  }

  survey = Survey.new(path, roll, comparison, stalls)
  prove every copies: List<List<u8>> {
    if survey.was_read_from(roll.names, copies) {
      all_hold(roll.voters.all, by_voter(survey.voters, copies))
    }
  }

  survey
}

fn take_votes(edit roll: Roll, sizes: Sizes, edit stalls: [Stalls]) -> Comparison {
  claim roll.names == old roll.names
  claim if succeeds { result.fits(roll.voters.all) }
  claim if succeeds { is_fair(result.poll, roll.voters.all) }

  loop {
    var comparison = compare(roll.voters.all, sizes, edit stalls)
    if not roll.withdraw_changed() { return comparison }

    // A new vote joins the ranges that only a changed copy had split. But it would lose the votes
    // of a copy that has just been given up on.
    if stalls.any(row => row.newly_given_up() is not none) {
      withdrawn = roll.voters.all.map(voter => voter.file is none)
      comparison.poll.withdraw(withdrawn)
      comparison.evidence.withdraw(withdrawn)
      return comparison
    }
  }
}

fn Survey.new(path: Str, roll: Roll, take comparison: Comparison, stalls: [Stalls]) -> Survey {
  proved require comparison.fits(roll.voters.all)
  claim result.path == path and result.holdings == roll.holdings
  claim result.voters == replicas_of(roll.voters.all)
  claim result.metadata == roll.voters.all.map(voter => voter.metadata)
  claim every copies: List<List<u8>> {
    if copies.size == roll.holdings.size
        and is_poll_of((old comparison).poll, by_voter(result.voters, copies)) {
      result.is_true_to(copies)
    }
  }

  voters = roll.voters.all
  diagnosis = comparison.evidence.diagnose(voters.map(voter => voter.metadata.modified))
  Survey {
    path,
    holdings: roll.holdings,
    given_up: stalls.map(row => row.newly_given_up()),
    voters: voters.map(voter => voter.replica),
    metadata: voters.map(voter => voter.metadata),
    recipe: Recipe.new(comparison.poll.ledger, diagnosis),
    blanks: comparison.blanks,
    checksums: comparison.poll.checksums,
  }
}
