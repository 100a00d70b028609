// Surveys one file: finds its copy in each replica, compares them and works out its recipe.
import file_details
import io
import sha256 { Sha256 }
import system { FsError }
import ./compare { Sizes, compare, is_fair }
import ./diagnosis { Sign }
import ./poll { are_votes_on, is_checksum_of }
import ./recipe { Recipe, Step }
import ./replicas { Replica, stop_unless_disk_fault }
import ./voters { Voter, Voters, all_hold }

// What one replica has under the file's name.
pub type Holding = compared | link(to_replica: Size) | missing | not_a_file | unusable(FsError)

// `holdings` has an item for each replica. `voters` gives the replica behind each vote, and
// `lengths` the length of its copy.
pub type Survey {
  pub readonly path: Text,
  pub readonly holdings: List<Holding>,
  pub readonly voters: List<Size>,
  pub readonly lengths: List<Int>,
  pub readonly recipe: Recipe,
  checksums: Map<Int, Sha256>,
}
  claim are_voters_of(@voters, @holdings)
  claim @lengths.size == @voters.size and @recipe.diagnosis.signs.size == @voters.size
  claim every step in @recipe.steps { step.span.votes.size == @voters.size }

// A copy that was compared has exactly one vote, and a link or a missing copy has none.
spec fn are_voters_of(voters: [Size], holdings: [Holding]) -> Bool {
  (every a in 0..voters.size, b in 0..a { voters[a] != voters[b] })
    and (every replica in voters { holdings.get(replica) is some(:compared | :unusable(_)) })
    and every replica, holding in holdings {
      match holding {
        :compared => voters.has(replica)
        :link(to) => voters.has(to)
        :missing | :not_a_file | :unusable(_) => true
      }
    }
}

// A file with no bytes has no range to vote on, but it still takes two copies to say that it's
// empty.
pub fn Survey.is_settled(self) -> Bool {
  @recipe.steps.all(step => step.ruling is :source(_))
    and @holdings.count(holding => holding is :compared) >= 2
}

// Returns why the replica's copy seems reprocessed, if it does.
pub fn Survey.sign_of(self, replica: Size) -> Sign? {
  @recipe.diagnosis.signs[try @voters.find(replica)]
}

// An aging disk may not give the same bytes twice, so a rebuild should check them against this.
pub fn Survey.checksum_of(self, step: Step) -> [u8; 32]? {
  if step.ruling is :unsettled(_) { return none }
  (@checksums.get(step.span.start) else panic("a step with a source has a majority")).digest()
}

// Whether `copies`, which has an item for each replica, agrees with all that was read from them.
spec fn Survey.was_read_from(self, names: [Text], copies: [List<u8>]) -> Bool {
  names.size == @holdings.size
    and copies.size == @holdings.size
    and every voter, replica in @voters {
      copies[replica].size == @lengths[voter]
        and if @holdings[replica] is :compared { io.holds(names[replica], copies[replica]) }
    }
}

pub spec fn Survey.is_true_to(self, copies: [List<u8>]) -> Bool {
  copies.size == @holdings.size and every step in @recipe.steps {
    are_votes_on(step.span.votes, step.span.start, step.span.end, by_voter(@voters, copies))
      and is_checksum_of(@checksums.get(step.span.start), step.span, by_voter(@voters, copies))
  }
}

spec fn by_voter(voters: [Size], copies: [List<u8>]) -> List<List<u8>> {
  voters.map(replica => copies.get(replica) else [])
}

pub fn survey_file(replicas: [Replica], path: Str, sizes: Sizes) -> Survey {
  claim if succeeds {
    result.path == path and result.holdings.size == replicas.size
  }

  claim never uses files except [files.read]
  claim every copies: List<List<u8>> {
    if succeeds
        and result.was_read_from(
          replicas.map(replica => replica.locate(path)).map(at => at.display()),
          copies,
        ) {
      result.is_true_to(copies)
    }
  }

  paths = replicas.map(replica => replica.locate(path))
  spec names = paths.map(at => at.display())
  var holdings = List<Holding>(), found = List<Voter>()
  for replica, copy_path in paths {
    invariant holdings.size == replica and are_voters_of(replicas_of(found), holdings)
    invariant every holding in holdings { holding is not :link(_) }
    invariant are_open_at(found, names, holdings)

    holdings.push(open_copy(replica, copy_path, edit found))
  }

  // The vote, and any blame, goes to the replica that really stores the file.
  if has_links(found) {
    found.sort_by(voter => replicas[voter.replica].links_elsewhere(path))
  }

  voters = admit_all(found, edit holdings)
  prove are_open_at(voters.all, names, holdings)
  Survey.new(path, voters, holdings, sizes)
}

// Each voter that has a file has its own replica's, and counts as compared.
spec fn are_open_at(voters: [Voter], names: [Text], holdings: [Holding]) -> Bool {
  every voter in voters {
    if voter.file is some(file) {
      names.get(voter.replica) == file.name and holdings.get(voter.replica) is some(:compared)
    }
  }
}

fn Survey.new(
  path: Str,
  take voters: Voters,
  take holdings: List<Holding>,
  sizes: Sizes,
) -> Survey {
  proved require are_voters_of(replicas_of(voters.all), holdings)
  claim if succeeds {
    result.path == path and result.holdings.size == (old holdings).size
  }

  claim every names: List<Text>, copies: List<List<u8>> {
    if succeeds
        and are_open_at((old voters).all, names, old holdings)
        and result.was_read_from(names, copies) {
      result.is_true_to(copies)
    }
  }

  var comparison = compare(voters.all, sizes)
  while withdraw_changed(edit voters, edit holdings) {
    invariant holdings.size == (old holdings).size
      and are_voters_of(replicas_of(voters.all), holdings)
    invariant every names: List<Text> {
      if are_open_at((old voters).all, names, old holdings) {
        are_open_at(voters.all, names, holdings)
      }
    }

    invariant every copies: List<List<u8>> {
      if all_hold(voters.all, copies) { is_fair(comparison.poll, voters.all, copies) }
    }

    comparison = compare(voters.all, sizes)
  }

  prove every copies: List<List<u8>> {
    if all_hold(voters.all, by_voter(replicas_of(voters.all), copies)) {
      comparison.poll.is_true_to(by_voter(replicas_of(voters.all), copies))
    }
  }

  diagnosis = comparison.evidence.diagnose(voters.all.map(voter => voter.metadata.modified))
  recipe = Recipe.new(comparison.poll.ledger, diagnosis)
  Survey {
    path,
    holdings,
    voters: voters.all.map(voter => voter.replica),
    lengths: voters.all.map(voter => voter.metadata.size),
    recipe,
    checksums: comparison.poll.checksums,
  }
}

spec fn replicas_of(voters: [Voter]) -> [Size] { voters.map(voter => voter.replica) }

// Of the links to one file, the first gets the vote.
fn admit_all(take found: List<Voter>, edit holdings: [Holding]) -> Voters {
  proved require are_voters_of(replicas_of(found), holdings)
  proved require every holding in holdings { holding is not :link(_) }
  claim are_voters_of(replicas_of(result.all), holdings)
  claim every names: List<Text> {
    if are_open_at(old found, names, old holdings) { are_open_at(result.all, names, holdings) }
  }

  spec waiting = replicas_of(found)
  var voters = Voters.new()
  for at, voter in take found {
    invariant are_voters_of(replicas_of(voters.all) + waiting[at..], holdings)
    invariant every holding in holdings {
      if holding is :link(to) { replicas_of(voters.all).has(to) }
    }

    invariant every names: List<Text> {
      if are_open_at(old found, names, old holdings) {
        are_open_at(voters.all, names, holdings) and are_open_at((old found)[at..], names, holdings)
      }
    }

    replica = voter.replica
    if voters.admit(voter) is some(first) { holdings[replica] = :link(first) }
  }

  voters
}

// Adds the replica's copy to `found`, if there's a regular file at `path`.
fn open_copy(replica: Size, path: Path, edit found: List<Voter>) -> Holding {
  claim before file_details.open_regular_file(opened) { opened.display() == path.display() }

  file = file_details.open_regular_file(path) catch e {
    stop_unless_disk_fault(e)
    if e.reason is :missing | :not_folder { return :missing }
    if e.reason is :is_folder | :not_file { return :not_a_file }
    return add_unusable(replica, path, e.reason, edit found)
  }

  // Asking the open file means that the identity is that of the bytes that will be read.
  metadata = file_details.metadata_of(file) catch e {
    return add_unusable(replica, path, e.reason, edit found)
  }

  // The claims know a file by its name, so that has to be the path that was opened.
  found.push(Voter { replica, metadata, file: io.File.of(file.into_handle(), path.display()) })
  :compared
}

fn add_unusable(replica: Size, path: Path, reason: FsError, edit found: List<Voter>) -> Holding {
  // If this fails too, the first failure is the one to report.
  known = file_details.metadata(path, follow: true) catch _ { none }
  if known is some(metadata) and metadata.kind is :file {
    found.push(Voter { replica, metadata, file: none })
  }

  :unusable(reason)
}

// What was read from a copy that has changed may no longer be there, so it can't vote or be a
// source. Returns true if the vote has to be taken again, which is at most once for each copy.
fn withdraw_changed(edit voters: Voters, edit holdings: [Holding]) -> Bool {
  proved require are_voters_of(replicas_of(voters.all), holdings)
  claim are_voters_of(replicas_of(voters.all), holdings)
  claim voters.all.size == (old voters).all.size
  claim result or identical(voters, old voters)
  claim every names: List<Text> {
    if are_open_at((old voters).all, names, old holdings) {
      are_open_at(voters.all, names, holdings)
    }
  }

  var has_withdrawn = false
  for voter in 0..voters.all.size {
    invariant replicas_of(voters.all) == replicas_of((old voters).all)
    invariant are_voters_of(replicas_of((old voters).all), holdings)
    invariant has_withdrawn or identical(voters, old voters)
    invariant every names: List<Text> {
      if are_open_at((old voters).all, names, old holdings) {
        are_open_at(voters.all, names, holdings)
      }
    }

    reason = reason_to_withdraw(voters.all[voter]) else continue
    holdings[voters.all[voter].replica] = :unusable(reason)
    voters.withdraw(voter)
    has_withdrawn = true
  }

  has_withdrawn
}

fn reason_to_withdraw(voter: Voter) -> FsError? {
  now = file_details.metadata_of(try voter.file) catch e { return e.reason }
  before = voter.metadata

  // A writer can put `modified` back, but not `changed`.
  is_same =
    now.size == before.size and now.modified == before.modified and now.changed == before.changed
  if is_same { none } else { :changed }
}

fn has_links(found: [Voter]) -> Bool {
  found.any(a => found.count(b => a.metadata.is_same_file(b.metadata)) > 1)
}
