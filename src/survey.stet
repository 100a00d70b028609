// Surveys one file: finds its copy in each replica, compares them and works out its recipe.
import file_details
import io
import sha256 { Sha256 }
import system { FsError }
import ./compare { Sizes, compare }
import ./diagnosis { Sign }
import ./recipe { Recipe, Step }
import ./replicas { Replica, stop_unless_disk_fault }
import ./voters { Voter, Voters }

// What one replica has under the file's name.
pub type Holding = compared | link(to_replica: Size) | missing | not_a_file | unusable(FsError)

// `holdings` has an item for each replica, and `voters` gives the replica behind each vote.
pub data Survey {
  path: Text,
  holdings: List<Holding>,
  voters: List<Size>,
  recipe: Recipe,
  checksums: Map<Int, Sha256>,
}

// A file with no bytes has no range to vote on, but it still takes two copies to say that it's
// empty.
pub fn Survey.is_settled(self) -> Bool {
  @recipe.steps.all(step => step.ruling is :source(_))
    and @holdings.count(holding => holding is :compared) >= 2
}

// Returns why the replica's copy seems reprocessed, if it does.
pub fn Survey.sign_of(self, replica: Size) -> Sign? {
  @recipe.diagnosis.signs[try @voters.find(replica)]
}

// An aging disk may not give the same bytes twice, so a rebuild should check them against this.
pub fn Survey.checksum_of(self, step: Step) -> [u8; 32]? {
  if step.ruling is :unsettled(_) { return none }
  (@checksums.get(step.span.start) else panic("a step with a source has a majority")).digest()
}

pub fn survey_file(replicas: [Replica], path: Str, sizes: Sizes) -> Survey {
  var holdings = List<Holding>(), found = List<Voter>()
  for index, replica in replicas {
    holdings.push(open_copy(index, replica.locate(path), edit found))
  }

  // The vote, and any blame, goes to the replica that really stores the file.
  if has_links(found) {
    found.sort_by(voter => replicas[voter.replica].links_elsewhere(path))
  }

  var voters = Voters.new()
  for voter in take found {
    replica = voter.replica
    if voters.admit(voter) is some(first) { holdings[replica] = :link(first) }
  }

  var comparison = compare(voters.all, sizes)
  while withdraw_changed(edit voters, edit holdings) { comparison = compare(voters.all, sizes) }

  diagnosis = comparison.evidence.diagnose(voters.all.map(voter => voter.metadata.modified))
  recipe = Recipe.new(comparison.poll.ledger, diagnosis)
  Survey {
    path,
    holdings,
    voters: voters.all.map(voter => voter.replica),
    recipe,
    checksums: comparison.poll.checksums,
  }
}

// Adds the replica's copy to `found`, if there's a regular file at `path`.
fn open_copy(replica: Size, path: Path, edit found: List<Voter>) -> Holding {
  file = file_details.open_regular_file(path) catch e {
    stop_unless_disk_fault(e)
    if e.reason is :missing | :not_folder { return :missing }
    if e.reason is :is_folder | :not_file { return :not_a_file }
    return add_unusable(replica, path, e.reason, edit found)
  }

  // Asking the open file means that the identity is that of the bytes that will be read.
  metadata = file_details.metadata_of(file) catch e {
    return add_unusable(replica, path, e.reason, edit found)
  }

  found.push(Voter { replica, metadata, file })
  :compared
}

fn add_unusable(replica: Size, path: Path, reason: FsError, edit found: List<Voter>) -> Holding {
  // If this fails too, the first failure is the one to report.
  known = file_details.metadata(path, follow: true) catch _ { none }
  if known is some(metadata) and metadata.kind is :file {
    found.push(Voter { replica, metadata, file: none })
  }

  :unusable(reason)
}

// What was read from a copy that has changed may no longer be there, so it can't vote or be a
// source. Returns true if the vote has to be taken again, which is at most once for each copy.
fn withdraw_changed(edit voters: Voters, edit holdings: [Holding]) -> Bool {
  var has_withdrawn = false
  for voter in 0..voters.all.size {
    reason = reason_to_withdraw(voters.all[voter]) else continue
    holdings[voters.all[voter].replica] = :unusable(reason)
    voters.withdraw(voter)
    has_withdrawn = true
  }

  has_withdrawn
}

fn reason_to_withdraw(voter: Voter) -> FsError? {
  now = file_details.metadata_of(try voter.file) catch e { return e.reason }
  before = voter.metadata

  // A writer can put `modified` back, but not `changed`.
  is_same =
    now.size == before.size and now.modified == before.modified and now.changed == before.changed
  if is_same { none } else { :changed }
}

fn has_links(found: [Voter]) -> Bool {
  found.any(a => found.count(b => a.metadata.is_same_file(b.metadata)) > 1)
}
