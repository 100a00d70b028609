// Works out from README.md and NOTES.md what the operator should read about a file f, with blocks
// of one byte. It only knows replicas, and has no voters' positions.
import file_details
import system { FakeDisk }

pub const names: List<Text> = ["e", "b", "d", "a", "c"]

pub type Letter = x | y | z
pub type Letters = List<Letter> where it.size <= 3

// A link leads to one of the stored copies, which it picks by counting round them.
pub type Held = stored(Letters) | intact | locked(Letters) | missing | hard_link(u8) | symlink(u8)

pub data Archive { held: [Held; 5] }

const everyone: List<Int> = [0, 1, 2, 3, 4]

// The replica in which this one's file was made.
fn Archive.origin(self, replica: Int) -> Int? {
  stored = everyone.filter(other => @held[other] is :stored(_) | :intact | :locked(_))
  match @held[replica] {
    :missing => none
    :hard_link(n) | :symlink(n) => if stored.is_empty() {
      none
    } else {
      stored[Int(n) % stored.size]
    }
    :stored(_) | :intact | :locked(_) => replica
  }
}

pub fn Archive.text(self, replica: Int) -> Text {
  match @held[@origin(replica) else return ""] {
    :stored(letters) | :locked(letters) => letters.map(letter => letter.name).join("")
    else => "xxx"
  }
}

pub fn Archive.make(self, edit disk: FakeDisk) {
  for replica, name in names {
    disk.folders[name] = true
    if @origin(replica) == replica { disk.write_file("{name}/f", @text(replica)) }
  }

  with Fs, Disk, FileInfo, FileControl = edit disk {
    for replica, held in @held {
      origin = @origin(replica) else continue
      if held is :hard_link(_) {
        file_details.make_hard_link(path_in(origin), path_in(replica))
      }

      if held is :symlink(_) { file_details.make_symlink(path_in(origin), path_in(replica)) }
      if held is :locked(_) { file_details.chmod(path_in(replica), 0) }
    }
  }
}

fn path_in(replica: Int) -> Path { system.any_path("/here/{names[replica]}/f") }

// Of the replicas that share a file, the first that has it by a real name speaks for it.
pub fn Archive.speaker(self, replica: Int) -> Int? {
  origin = try @origin(replica)
  everyone.find_where(other => @origin(other) == origin and @held[other] is not :symlink(_))
}

fn Archive.is_locked(self, replica: Int) -> Bool {
  @origin(replica) is some(origin) and @held[origin] is :locked(_)
}

fn Archive.reaching(self, at: Int) -> List<Int> {
  everyone.filter(replica => @speaker(replica) == replica and @text(replica).size > at)
}

pub fn Archive.unchecked(self, at: Int) -> List<Int> {
  if @reaching(at).size == 1 { @reaching(at) } else { [] }
}

pub fn Archive.unreadable(self, at: Int) -> List<Int> {
  @reaching(at).filter(replica => @reaching(at).size > 1 and @is_locked(replica))
}

// Groups the copies that can be read by the byte that they have.
pub fn Archive.versions(self, at: Int) -> List<List<Int>> {
  readable = @reaching(at).filter(replica => @reaching(at).size > 1 and not @is_locked(replica))
  readable.group_by(replica => @text(replica).bytes[at]).values()
}

fn Archive.majority(self, at: Int) -> List<Int> {
  readable = @versions(at).sum(group => group.size)
  @versions(at).first_where(group => group.size >= 2 and 2 * group.size > readable) else []
}

// A majority is withheld if there's one byte at which all of it was outvoted.
pub fn Archive.trusted(self, at: Int) -> List<Int> {
  group = @majority(at)
  for other in 0..@size() {
    if group.all(replica => @is_outvoted(replica, other)) { return [] }
  }

  group
}

fn Archive.is_outvoted(self, replica: Int, at: Int) -> Bool {
  not @majority(at).is_empty()
    and @versions(at).any(group => group.has(replica) and group != @majority(at))
}

pub fn Archive.size(self) -> Int { everyone.map(replica => @text(replica).size).max() else 0 }

pub fn Archive.is_settled(self) -> Bool {
  opened = everyone.count(replica => @speaker(replica) == replica and not @is_locked(replica))
  opened >= 2 and every at in 0..@size() { not @trusted(at).is_empty() }
}

// Has a word for each byte at which something is the matter with the replica's own copy.
pub fn Archive.faults(self, replica: Int) -> List<Str> {
  if @speaker(replica) != replica { return [] }
  if @is_locked(replica) { return List.filled(@text(replica).size, "unreadable") }

  var faults = List<Str>()
  for at in 0..@size() {
    if at >= @text(replica).size {
      faults.push("short")
    } else if @trusted(at).is_empty() {
      faults.push(if @versions(at).size > 1 { "disputed" } else { "unconfirmed" })
    } else if not @trusted(at).has(replica) {
      faults.push("damaged")
    }
  }

  faults
}

pub fn Archive.findings(self, replica: Int) -> List<Text> {
  if @speaker(replica) is none { return ["missing"] }
  if @speaker(replica) != replica { return ["link"] }
  if @is_locked(replica) { return ["unreadable"] }
  if @size() == 0 and not @is_settled() { return ["unconfirmed"] }
  Set.of(@faults(replica).map(fault => copy fault)).keys()
}
