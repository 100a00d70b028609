// Follows a recipe, one file at a time. `folder` is FOLDER, and `salvage_folder` is FOLDER2.
import file_changes
import file_details
import io
import ./destination { Destination, open_destinations }
import ./plan { Plan, Wanted }
import ./rebuild_report { Outcome, RebuildReport }
import ./replicas { Replica }
import ./supply { Haul, Supply, was_given }

type Rebuild { supply: Supply, report: RebuildReport }

pub fn rebuild_all(
  plan: Plan,
  replicas: [Replica],
  folder_path: Path,
  salvage_path: Path?,
) -> RebuildReport {
  // None of these can replace a file, or open one that exists for writing.
  claim never uses files except [
    files.read,
    io.Folder.open_or_create,
    io.Folder.lock,
    io.Folder.make_folders,
    io.Folder.create_new,
    io.Folder.rename_new,
    io.File.lock,
    io.File.write_at,
    io.File.resize,
    io.File.sync,
    file_details.set_metadata,
    file_changes.sync_reachable,
    Destination.remove_draft,
  ]

  claim if succeeds {
    result.file_count() == plan.entries.count(entry => entry is :file(_))
  }

  (folder, salvage_folder) = open_destinations(folder_path, salvage_path, plan)
  var rebuild = Rebuild {
    supply: Supply.new(replicas, plan.block_size),
    report: RebuildReport.new(replicas.size),
  }

  for entry in plan.entries {
    match entry {
      :file(file) => {
        outcome = rebuild.restore(file, folder, salvage_folder)
        rebuild.report.add_file(file, outcome)
      }
      :gap(path, reason) => rebuild.report.add_gap(path, reason)
    }
  }

  folder.sync()
  if salvage_folder is some(given) { given.sync() }
  rebuild.report
}

fn Rebuild.restore(
  edit self,
  file: Wanted,
  folder: Destination,
  salvage_folder: read Destination?,
) -> Outcome {
  // Only a salvage may lack a range.
  claim before Destination.publish(to, _, _, _) {
    (salvage_folder is some(given) and identical(to, given)) or is_whole(file)
  }

  claim if succeeds and result is :rebuilt { is_whole(file) and Destination.publish returned true }

  if not file.is_settled {
    to = salvage_folder else return :incomplete(file.ranges.map(range => range.is_settled()))
    return salvage(file, to, draft => @fetch(file, draft))
  }

  if not folder.is_vacant(file.path) { return kept_or_blocked(file, folder) }

  folder.with_draft(file.path, draft => {
    haul = @fetch(file, draft.file)
    if not haul.obtained.has(false) {
      if folder.publish(draft, file, haul.modified) { return Outcome.rebuilt }
      return kept_or_blocked(file, folder)
    }

    // If there's nothing to save, no trouble in FOLDER2 should stop the rebuild.
    if haul.is_empty() { return :incomplete(haul.obtained) }
    to = salvage_folder else return :incomplete(haul.obtained)

    // A replica may not give the same bytes twice, so they're copied from this draft.
    salvage(file, to, salvage_draft => {
      if salvage_draft is some(target) { draft.copy_ranges(file, haul.obtained, target) }
      haul
    })
  })
}

// What's at the file's path may be the same, even if another rebuild has only just put it there.
fn kept_or_blocked(file: Wanted, folder: Destination) -> Outcome {
  if folder.has(file, file.ranges.map(_ => true)) { :kept } else { :blocked }
}

spec fn is_whole(file: Wanted) -> Bool {
  file.is_settled and every range in file.ranges { was_given(range, is_drafted: true) }
}

// Saves what can be had of a file. `obtain` puts that in the draft, if it's given one.
fn salvage(
  file: Wanted,
  salvage_folder: Destination,
  obtain: fn(read io.File?) -> Haul fails io.Error,
) -> Outcome {
  claim if succeeds { result is not :rebuilt | :kept }

  salvage_folder.with_draft_if_vacant(file.path, draft => {
    haul = obtain(draft?.file)
    if haul.is_empty() { return Outcome.incomplete(haul.obtained) }

    is_published = draft is some(filled) and salvage_folder.publish(filled, file, haul.modified)
    is_there = is_published or salvage_folder.has(file, haul.obtained)
    if is_there { :salvaged(haul.obtained) } else { :blocked }
  })
}

fn Rebuild.fetch(edit self, file: Wanted, draft: read io.File?) -> Haul {
  haul = @supply.fetch(file, draft)
  @report.add_haul(@supply.replicas, file.path, haul)
  haul
}
