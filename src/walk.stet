// Walks the replicas together, and visits every name that any of them has.
import io
import system { FsError }
import ./replicas { Replica, stop_unless_disk_fault }

// Something that the survey didn't cover.
pub type Gap =
  | unlisted(replica: Size, reason: FsError)  // Files that only this folder has are missed.
  | folder_link
  | special_file

pub type Found = file | gap(Gap)

// What a name is in one replica. `unknown` is a link to nothing, or a name that can't be looked up.
type Kind = file | folder | linked_folder | special | absent | unknown

// Visits each path once, in order of name.
pub fn walk<E>(replicas: [Replica], visit: fn(Str, Found) fails E | io.Error) {
  walk_folder(replicas, "", replicas.map(_ => Kind.folder), visit)
}

fn walk_folder<E>(
  replicas: [Replica],
  folder: Str,
  folder_kinds: [Kind],
  visit: fn(Str, Found) fails E | io.Error,
) {
  var names = List<Text>()
  for index, replica in replicas {
    if folder_kinds[index] is :file | :special | :absent { continue }
    listed = io.list_names(replica.locate(folder)) catch e {
      stop_unless_disk_fault(e)
      visit(folder, :gap(:unlisted(index, e.reason)))
      continue
    }

    names.append(listed)
  }

  names.sort()
  names.dedup()
  for name in names {
    path = if folder.is_empty() { copy name } else { "{folder}/{name}" }

    // Every replica is asked, since one whose listing failed may still find a name.
    var kinds = List<Kind>()
    for index, replica in replicas {
      kinds.push(
        kind_of(replica.locate(path), is_below_link: folder_kinds[index] is :linked_folder)
      )
    }

    for found in found_at(kinds) { visit(path, found) }

    // A linked folder only joins in where some replica has a real one, so links can't form a loop.
    if kinds.has(:folder) { walk_folder(replicas, path, kinds, visit) }
  }
}

// A name may be a different thing in each replica, and none of them hides another.
fn found_at(kinds: [Kind]) -> List<Found> {
  claim not result.is_empty() or kinds.has(:folder)
  claim every kind in kinds {
    match kind {
      :file => result.has(:file)
      :special => result.has(:gap(:special_file))

      // Beside a real folder, these two are listed, or else reported as unlisted.
      :linked_folder => result.has(:gap(:folder_link)) or kinds.has(:folder)
      :unknown => result.has(:file) or kinds.has(:folder)
      :folder | :absent => true
    }
  }

  // A name that was listed, but can't be found, is reported as a file that has been lost.
  is_entered = kinds.has(:folder)
  is_lost = (kinds.has(:unknown) and not is_entered) or kinds.all(kind => kind is :absent)
  var found = List<Found>()
  if kinds.has(:file) or is_lost { found.push(:file) }
  if kinds.has(:linked_folder) and not is_entered { found.push(:gap(:folder_link)) }
  if kinds.has(:special) { found.push(:gap(:special_file)) }
  found
}

fn kind_of(path: Path, is_below_link: Bool) -> Kind {
  {
    own = io.stat_no_follow(path) else return :absent
    is_link = own.kind is :link
    target = if is_link { io.stat(path) else return :unknown } else { own }
    match target.kind {
      :file => Kind.file
      :folder => if is_link or is_below_link { Kind.linked_folder } else { Kind.folder }
      :pipe | :socket | :char_device | :block_device => Kind.special
      :link | :unknown => Kind.unknown
    }
  } catch e {
    stop_unless_disk_fault(e)
    if e.reason is :not_folder { Kind.absent } else { Kind.unknown }
  }
}
