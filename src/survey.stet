// Surveys one file: finds its copy in each replica, compares them and works out its recipe.
import file_details
import io
import sha256 { Sha256 }
import system { FsError }
import ./compare { Sizes, compare }
import ./diagnosis { Sign }
import ./recipe { Recipe, Step }
import ./replicas { Replica, stop_unless_disk_fault }
import ./voters { Voter, Voters }

// What one replica has under the file's name.
pub type Holding = compared | link(to_replica: Size) | missing | not_a_file | unusable(FsError)

// `holdings` has an item for each replica. `voters` gives the replica behind each vote, and
// `lengths` the length of its copy.
pub type Survey {
  pub readonly path: Text,
  pub readonly holdings: List<Holding>,
  pub readonly voters: List<Size>,
  pub readonly lengths: List<Int>,
  pub readonly recipe: Recipe,
  checksums: Map<Int, Sha256>,
}
  claim are_voters_of(@voters, @holdings)
  claim @lengths.size == @voters.size and @recipe.diagnosis.signs.size == @voters.size
  claim every step in @recipe.steps { step.span.votes.size == @voters.size }

// A copy that was compared has exactly one vote, and a link or a missing copy has none.
spec fn are_voters_of(voters: [Size], holdings: [Holding]) -> Bool {
  (every a in 0..voters.size, b in 0..a { voters[a] != voters[b] })
    and (every replica in voters { holdings.get(replica) is some(:compared | :unusable(_)) })
    and every replica, holding in holdings {
      match holding {
        :compared => voters.has(replica)
        :link(to) => voters.has(to)
        :missing | :not_a_file | :unusable(_) => true
      }
    }
}

// A file with no bytes has no range to vote on, but it still takes two copies to say that it's
// empty.
pub fn Survey.is_settled(self) -> Bool {
  @recipe.steps.all(step => step.ruling is :source(_))
    and @holdings.count(holding => holding is :compared) >= 2
}

// Returns why the replica's copy seems reprocessed, if it does.
pub fn Survey.sign_of(self, replica: Size) -> Sign? {
  @recipe.diagnosis.signs[try @voters.find(replica)]
}

// An aging disk may not give the same bytes twice, so a rebuild should check them against this.
pub fn Survey.checksum_of(self, step: Step) -> [u8; 32]? {
  if step.ruling is :unsettled(_) { return none }
  (@checksums.get(step.span.start) else panic("a step with a source has a majority")).digest()
}

pub fn survey_file(replicas: [Replica], path: Str, sizes: Sizes) -> Survey {
  claim if succeeds {
    result.path == path and result.holdings.size == replicas.size
  }

  var holdings = List<Holding>(), found = List<Voter>()
  for index, replica in replicas {
    invariant holdings.size == index and are_voters_of(replicas_of(found), holdings)
    invariant every holding in holdings { holding is not :link(_) }

    holdings.push(open_copy(index, replica.locate(path), edit found))
  }

  // The vote, and any blame, goes to the replica that really stores the file.
  if has_links(found) {
    found.sort_by(voter => replicas[voter.replica].links_elsewhere(path))
  }

  var voters = admit_all(found, edit holdings)
  var comparison = compare(voters.all, sizes)
  while withdraw_changed(edit voters, edit holdings) {
    invariant holdings.size == replicas.size and are_voters_of(replicas_of(voters.all), holdings)

    comparison = compare(voters.all, sizes)
  }

  diagnosis = comparison.evidence.diagnose(voters.all.map(voter => voter.metadata.modified))
  recipe = Recipe.new(comparison.poll.ledger, diagnosis)
  Survey {
    path,
    holdings,
    voters: voters.all.map(voter => voter.replica),
    lengths: voters.all.map(voter => voter.metadata.size),
    recipe,
    checksums: comparison.poll.checksums,
  }
}

spec fn replicas_of(voters: [Voter]) -> [Size] { voters.map(voter => voter.replica) }

// Of the links to one file, the first gets the vote.
fn admit_all(take found: List<Voter>, edit holdings: [Holding]) -> Voters {
  proved require are_voters_of(replicas_of(found), holdings)
  proved require every holding in holdings { holding is not :link(_) }
  claim are_voters_of(replicas_of(result.all), holdings)

  spec waiting = replicas_of(found)
  var voters = Voters.new()
  for at, voter in take found {
    invariant are_voters_of(replicas_of(voters.all) + waiting[at..], holdings)
    invariant every holding in holdings {
      if holding is :link(to) { replicas_of(voters.all).has(to) }
    }

    replica = voter.replica
    if voters.admit(voter) is some(first) { holdings[replica] = :link(first) }
  }

  voters
}

// Adds the replica's copy to `found`, if there's a regular file at `path`.
fn open_copy(replica: Size, path: Path, edit found: List<Voter>) -> Holding {
  file = file_details.open_regular_file(path) catch e {
    stop_unless_disk_fault(e)
    if e.reason is :missing | :not_folder { return :missing }
    if e.reason is :is_folder | :not_file { return :not_a_file }
    return add_unusable(replica, path, e.reason, edit found)
  }

  // Asking the open file means that the identity is that of the bytes that will be read.
  metadata = file_details.metadata_of(file) catch e {
    return add_unusable(replica, path, e.reason, edit found)
  }

  found.push(Voter { replica, metadata, file })
  :compared
}

fn add_unusable(replica: Size, path: Path, reason: FsError, edit found: List<Voter>) -> Holding {
  // If this fails too, the first failure is the one to report.
  known = file_details.metadata(path, follow: true) catch _ { none }
  if known is some(metadata) and metadata.kind is :file {
    found.push(Voter { replica, metadata, file: none })
  }

  :unusable(reason)
}

// What was read from a copy that has changed may no longer be there, so it can't vote or be a
// source. Returns true if the vote has to be taken again, which is at most once for each copy.
fn withdraw_changed(edit voters: Voters, edit holdings: [Holding]) -> Bool {
  proved require are_voters_of(replicas_of(voters.all), holdings)
  claim are_voters_of(replicas_of(voters.all), holdings)
  claim voters.all.size == (old voters).all.size

  var has_withdrawn = false
  for voter in 0..voters.all.size {
    invariant replicas_of(voters.all) == replicas_of((old voters).all)
    invariant are_voters_of(replicas_of((old voters).all), holdings)

    reason = reason_to_withdraw(voters.all[voter]) else continue
    holdings[voters.all[voter].replica] = :unusable(reason)
    voters.withdraw(voter)
    has_withdrawn = true
  }

  has_withdrawn
}

fn reason_to_withdraw(voter: Voter) -> FsError? {
  now = file_details.metadata_of(try voter.file) catch e { return e.reason }
  before = voter.metadata

  // A writer can put `modified` back, but not `changed`.
  is_same =
    now.size == before.size and now.modified == before.modified and now.changed == before.changed
  if is_same { none } else { :changed }
}

fn has_links(found: [Voter]) -> Bool {
  found.any(a => found.count(b => a.metadata.is_same_file(b.metadata)) > 1)
}
