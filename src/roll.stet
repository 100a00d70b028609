// Finds one file's copy in each replica, and keeps track of which replica is behind each vote.
import file_details
import io
import system { FsError }
import ./replicas { Replica, stop_unless_disk_fault }
import ./voters { Voter, Voters }

// What one replica has under the file's name.
pub type Holding = compared | link(to_replica: Size) | missing | not_a_file | unusable(FsError)

// `holdings` has an item for each replica, and `names` has the path of its copy.
pub type Roll {
  pub readonly holdings: List<Holding>,
  pub readonly voters: Voters,
  pub readonly names: ProofOnly<List<Text>>,
}
  claim @names.size == @holdings.size
  claim are_voters_of(replicas_of(@voters.all), @holdings)
  claim are_open_at(@voters.all, @names, @holdings)

pub spec fn replicas_of(voters: [Voter]) -> [Size] { voters.map(voter => voter.replica) }

// A copy that was compared has exactly one vote, and a link or a missing copy has none.
pub spec fn are_voters_of(voters: [Size], holdings: [Holding]) -> Bool {
  (every a in 0..voters.size, b in 0..a { voters[a] != voters[b] })
    and (every replica in voters { holdings.get(replica) is some(:compared | :unusable(_)) })
    and every replica, holding in holdings {
      match holding {
        :compared => voters.has(replica)
        :link(to) => voters.has(to)
        :missing | :not_a_file | :unusable(_) => true
      }
    }
}

// Each voter that has a file has its own replica's, and counts as compared.
spec fn are_open_at(voters: [Voter], names: [Text], holdings: [Holding]) -> Bool {
  every voter in voters {
    if voter.file is some(file) {
      names.get(voter.replica) == file.name and holdings.get(voter.replica) is some(:compared)
    }
  }
}

pub fn Roll.call(replicas: [Replica], path: Str) -> Roll {
  claim if succeeds {
    result.names == replicas.map(replica => replica.locate(path)).map(at => at.display())
  }

  paths = replicas.map(replica => replica.locate(path))
  spec names = paths.map(at => at.display())
  var holdings = List<Holding>(), found = List<Voter>()
  for replica, copy_path in paths {
    invariant holdings.size == replica and are_voters_of(replicas_of(found), holdings)
    invariant every holding in holdings { holding is not :link(_) }
    invariant are_open_at(found, names, holdings)

    holdings.push(open_copy(replica, copy_path, edit found))
  }

  // The vote, and any blame, goes to the replica that really stores the file.
  if has_links(found) {
    found.sort_by(voter => replicas[voter.replica].links_elsewhere(path))
  }

  voters = admit_all(found, edit holdings, proof_only(names))
  Roll { holdings, voters, names: proof_only(names) }
}

// Of the links to one file, the first gets the vote.
fn admit_all(
  take found: List<Voter>,
  edit holdings: [Holding],
  names: ProofOnly<List<Text>>,
) -> Voters {
  proved require are_voters_of(replicas_of(found), holdings), are_open_at(found, names, holdings)
  proved require every holding in holdings { holding is not :link(_) }
  claim are_voters_of(replicas_of(result.all), holdings)
  claim are_open_at(result.all, names, holdings)

  spec waiting = found
  var voters = Voters.new()
  for at, voter in take found {
    invariant are_voters_of(replicas_of(voters.all) + replicas_of(waiting)[at..], holdings)
    invariant every holding in holdings {
      if holding is :link(to) { replicas_of(voters.all).has(to) }
    }

    invariant are_open_at(voters.all, names, holdings), are_open_at(waiting[at..], names, holdings)

    replica = voter.replica
    if voters.admit(voter) is some(first) { holdings[replica] = :link(first) }
  }

  voters
}

// Adds the replica's copy to `found`, if there's a regular file at `path`.
fn open_copy(replica: Size, path: Path, edit found: List<Voter>) -> Holding {
  claim before file_details.open_regular_file(opened) { opened.display() == path.display() }

  file = file_details.open_regular_file(path) catch e {
    stop_unless_disk_fault(e)
    if e.reason is :missing | :not_folder { return :missing }
    if e.reason is :is_folder | :not_file { return :not_a_file }
    return add_unusable(replica, path, e.reason, edit found)
  }

  // Asking the open file means that the identity is that of the bytes that will be read.
  metadata = file_details.metadata_of(file) catch e {
    return add_unusable(replica, path, e.reason, edit found)
  }

  // The claims know a file by its name, so that has to be the path that was opened.
  found.push(Voter { replica, metadata, file: io.File.of(file.into_handle(), path.display()) })
  :compared
}

fn add_unusable(replica: Size, path: Path, reason: FsError, edit found: List<Voter>) -> Holding {
  // If this fails too, the first failure is the one to report.
  known = file_details.metadata(path, follow: true) catch _ { none }
  if known is some(metadata) and metadata.kind is :file {
    found.push(Voter { replica, metadata, file: none })
  }

  :unusable(reason)
}

// What was read from a copy that has changed may no longer be there, so it can't vote or be a
// source. Returns true if the vote has to be taken again, which is at most once for each copy.
pub fn Roll.withdraw_changed(edit self) -> Bool {
  claim @names == old @names
  claim result or identical(self, old self)

  var has_withdrawn = false
  for voter in 0..@voters.all.size {
    reason = reason_to_withdraw(@voters.all[voter]) else continue
    @withdraw(voter, reason)
    has_withdrawn = true
  }

  has_withdrawn
}

fn Roll.withdraw(edit self, voter: Size, reason: FsError) {
  @holdings[@voters.all[voter].replica] = :unusable(reason)
  @voters.withdraw(voter)
}

fn reason_to_withdraw(voter: Voter) -> FsError? {
  now = file_details.metadata_of(try voter.file) catch e { return e.reason }
  before = voter.metadata

  // A writer can put `modified` back, but not `changed`.
  is_same =
    now.size == before.size and now.modified == before.modified and now.changed == before.changed
  if is_same { none } else { :changed }
}

fn has_links(found: [Voter]) -> Bool {
  found.any(a => found.count(b => a.metadata.is_same_file(b.metadata)) > 1)
}
