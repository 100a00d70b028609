// Tells a copy that seems to have been reprocessed from one that's damaged.
//
// Copies are judged in pairs, and not against each block's majority, because that can change sides
// wherever some of the originals are truncated or unreadable.
import system { FileTime }
import ./votes { Reading, Vote }

pub type Sign = rewritten_throughout | header_edited

// `signs` says why each copy seems reprocessed, if it does. `rivals` has the pairs of copies that
// seem to be different editions of the file. `suspects` has the copies that couldn't be told from
// one that seems reprocessed, as when damage hides the part that would show it.
pub type Diagnosis {
  pub readonly signs: List<Sign?>,
  pub readonly rivals: List<(Size, Size)>,
  pub readonly suspects: List<Size>,
}
  claim every pair in @rivals { @rivals.has((pair.1, pair.0)) }

// Each pair of `rivals` may be in either order.
pub fn Diagnosis.new(
  take signs: List<Sign?>,
  rivals: [(Size, Size)] = [],
  take suspects: List<Size> = [],
) -> Diagnosis {
  claim result.signs == old signs and result.suspects == old suspects
  claim every a: Size, b: Size {
    result.rivals.has((a, b)) == (rivals.has((a, b)) or rivals.has((b, a)))
  }

  Diagnosis { signs, rivals: rivals + rivals.map(((a, b)) => (b, a)), suspects }
}

pub fn Diagnosis.seems_reprocessed(self, voter: Size) -> Bool { @signs.get(voter) is some(some(_)) }

pub fn Diagnosis.seems_original(self, voter: Size) -> Bool {
  not @seems_reprocessed(voter) and not @suspects.has(voter)
}

const bytes_per_speck = 512   // Decay leaves about one wrong byte in a sector at most.
const clock_tick_seconds = 2  // FAT rounds a file's time to this.

// How two copies compare on the bytes that could be read from both.
type Pair {
  shared_bytes: Int = 0,
  rewritten_bytes: Int = 0,
  rewritten_blocks: Int = 0,
  last_rewritten_block: Int? = none,
  has_different_headers: Bool = false,
}

// Whether they seem to be two editions of the file. A block or two is damage even in a small file.
// So is two thirds, which is how far three copies differ if each has lost a different third.
fn Pair.are_rivals(self) -> Bool {
  @rewritten_blocks >= 3 and 3 * i128(@rewritten_bytes) > 2 * i128(@shared_bytes)
}

// Whether a smaller share of it was rewritten. It's false if either pair has no bytes in common.
fn Pair.is_closer_than(self, other: Pair) -> Bool {
  i128(@rewritten_bytes) * other.shared_bytes < i128(other.rewritten_bytes) * @shared_bytes
}

// Whether they differ in the way that `sign` is about.
fn Pair.shows(self, sign: Sign) -> Bool {
  match sign {
    :rewritten_throughout => @are_rivals()
    :header_edited => @has_different_headers
  }
}

// `pairs[a][b]` compares copy a with an earlier copy b.
pub type Evidence { pairs: List<List<Pair>> }
  claim every a, row in @pairs { row.size == a }
  claim every method { @copy_count() == (old self).copy_count() }

pub spec fn Evidence.copy_count(self) -> Int { @pairs.size }

pub fn Evidence.new(copy_count: Size) -> Evidence {
  Evidence { pairs: List.filled_by(copy_count, voter => List.filled(voter, Pair {})) }
}

fn Evidence.voters(self) -> List<Size> { List.filled_by(@pairs.size, voter => voter) }

fn Evidence.pair(self, a: Size, b: Size) -> Pair { @pairs[max(a, b)][min(a, b)] }

// Takes what each copy holds in all or part of a block. Blocks have to come in order.
pub fn Evidence.add(edit self, block: Int, readings: [Reading], cast: [Vote]) {
  for a, reading in readings {
    :bytes(ours) = reading else continue
    for b in 0..a {
      :bytes(theirs) = readings[b] else continue
      edit pair = @pairs[a][b]
      pair.shared_bytes += ours.size
      if cast[a] != cast[b] and not looks_like_decay(ours, theirs) {
        pair.rewritten_bytes += ours.size
        if pair.last_rewritten_block != block { pair.rewritten_blocks += 1 }
        pair.last_rewritten_block = block
        if block == 0 { pair.has_different_headers = true }
      }
    }
  }
}

// Forgets what was read from the marked copies.
pub fn Evidence.withdraw(edit self, withdrawn: [Bool]) {
  for a in 0..@pairs.size {
    for b in 0..a {
      if withdrawn[a] or withdrawn[b] { @pairs[a][b] = Pair {} }
    }
  }
}

// Decay is a few wrong bytes, or a stretch of one copy that has gone blank.
fn looks_like_decay(ours: [u8], theirs: [u8]) -> Bool {
  require ours.size == theirs.size

  is_blanked(ours, theirs) or is_blanked(theirs, ours) or has_only_specks(ours, theirs)
}

// A disk blanks a sector with zeros, and flash memory with ones.
pub fn is_blanked(suspect: [u8], other: [u8]) -> Bool {
  require suspect.size == other.size

  differs_only_by(0x00, suspect, other) or differs_only_by(0xff, suspect, other)
}

fn differs_only_by(filler: u8, suspect: [u8], other: [u8]) -> Bool {
  require suspect.size == other.size

  for at, byte in suspect {
    if byte != filler and byte != other[at] { return false }
  }

  true
}

pub fn has_only_specks(ours: [u8], theirs: [u8]) -> Bool {
  require ours.size == theirs.size

  var allowed = ours.size.ceil_div(bytes_per_speck)
  for at, byte in ours {
    if byte == theirs[at] { continue }
    if allowed == 0 { return false }
    allowed -= 1
  }

  true
}

// `modified` has each copy's time.
pub fn Evidence.diagnose(self, modified: [FileTime]) -> Diagnosis {
  claim result.signs.size == @pairs.size
  claim every a in 0..@pairs.size, b in 0..@pairs.size {
    result.rivals.has((a, b)) == (a != b and @pair(a, b).are_rivals())
  }

  // It takes a difference from every copy that seems reprocessed to clear one.
  claim every voter in 0..@pairs.size {
    (not result.suspects.has(voter)) == every other, sign in result.signs {
      other == voter or match sign {
        none => true
        some(:rewritten_throughout) => result.rivals.has((voter, other))
        some(:header_edited) => @pair(voter, other).has_different_headers
      }
    }
  }

  var rivals = List<(Size, Size)>()
  for a, row in @pairs {
    invariant every i: Size, j: Size { rivals.has((i, j)) == (@has_rivals_at(i, j) and i < a) }

    for b, pair in row {
      invariant every i: Size, j: Size {
        rivals.has((i, j)) == (@has_rivals_at(i, j) and (i < a or i == a and j < b))
      }

      if pair.are_rivals() { rivals.push((a, b)) }
    }
  }

  signs = @signs(modified)
  Diagnosis.new(signs, rivals, @voters().filter(voter => @is_suspect(voter, signs)))
}

spec fn Evidence.has_rivals_at(self, a: Size, b: Size) -> Bool {
  b < a < @pairs.size and @pairs[a][b].are_rivals()
}

fn Evidence.signs(self, modified: [FileTime]) -> List<Sign?> {
  List.filled_by(@pairs.size, voter => {
    if @is_odd_one_out(voter) {
      Sign.rewritten_throughout
    } else if @has_edited_header(voter, modified) {
      Sign.header_edited
    } else {
      none
    }
  })
}

fn Evidence.is_suspect(self, voter: Size, signs: [Sign?]) -> Bool {
  for other, sign in signs {
    if other != voter and sign is some(shown) and not @pair(voter, other).shows(shown) {
      return true
    }
  }

  false
}

// If the copies are split evenly, this holds for both sides, since either may be the original.
fn Evidence.is_odd_one_out(self, voter: Size) -> Bool {
  others = @voters().filter(other => other != voter)
  rivals = others.filter(other => @pair(voter, other).are_rivals())
  allies = others.filter(other => not rivals.has(other) and @is_ally(other, voter, rivals))
  rivals.size >= 2 and rivals.size > allies.size
}

// A copy may be too short or too blank to be anyone's rival, and that doesn't make it an ally.
fn Evidence.is_ally(self, other: Size, voter: Size, rivals: [Size]) -> Bool {
  ours = @pair(other, voter)
  if rivals.all(rival => @pair(other, rival).shared_bytes == 0) {
    return ours.rewritten_bytes < ours.shared_bytes
  }

  rivals.any(rival => ours.is_closer_than(@pair(other, rival)))
}

// Decay doesn't change a file's time. But a later time only means something in an archive whose
// copying keeps times, so it takes two older copies that share theirs.
fn Evidence.has_edited_header(self, voter: Size, modified: [FileTime]) -> Bool {
  var older = List<Size>()
  for other in 0..@pairs.size {
    if is_later(modified[voter], modified[other]) and @pair(voter, other).has_different_headers {
      older.push(other)
    }
  }

  older.any(a => older.any(b => {
    a != b and is_same_time(modified[a], modified[b]) and not @pair(a, b).has_different_headers
  }))
}

fn is_later(a: FileTime, b: FileTime) -> Bool {
  i128(a.seconds) - i128(b.seconds) > clock_tick_seconds
}

fn is_same_time(a: FileTime, b: FileTime) -> Bool { not is_later(a, b) and not is_later(b, a) }
