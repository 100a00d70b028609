// Follows a recipe, one file at a time.
import file_changes
import file_details
import io
import ./destination { Destination, Draft, open_destinations }
import ./plan { Plan, Wanted }
import ./rebuild_report { Outcome, RebuildReport }
import ./replicas { Replica }
import ./supply { Haul, Supply, was_given }

type Rebuild { supply: Supply, report: RebuildReport }

pub fn rebuild_all(
  plan: Plan,
  replicas: [Replica],
  folder_path: Path,
  salvage_path: Path?,
) -> RebuildReport {
  // None of these can replace a file, or open one that exists for writing.
  claim never uses files except [
    files.read,
    io.Folder.open_or_create,
    io.Folder.lock,
    io.Folder.make_folders,
    io.Folder.create_new,
    io.Folder.rename_new,
    io.File.lock,
    io.File.write_at,
    io.File.resize,
    io.File.sync,
    file_details.set_metadata,
    file_changes.sync_reachable,
    Destination.remove_draft,
  ]

  claim if succeeds {
    result.file_count() == plan.entries.count(entry => entry is :file(_))
  }

  (folder, parts) = open_destinations(folder_path, salvage_path, plan)
  var rebuild = Rebuild {
    supply: Supply.new(replicas, plan.block_size),
    report: RebuildReport.new(replicas.size),
  }

  for entry in plan.entries {
    match entry {
      :file(file) => {
        outcome = rebuild.restore(file, folder, parts)
        rebuild.report.add_file(file, outcome)
      }
      :gap(path, reason) => rebuild.report.add_gap(path, reason)
    }
  }

  folder.sync()
  if parts is some(second) { second.sync() }
  rebuild.report
}

// `parts` is the folder for salvaged files.
fn Rebuild.restore(
  edit self,
  file: Wanted,
  folder: Destination,
  parts: read Destination?,
) -> Outcome {
  // Only a salvage may lack a range.
  claim before Destination.publish(to, _, _, _) {
    (parts is some(second) and identical(to, second)) or is_whole(file)
  }

  claim if succeeds and result is :rebuilt { is_whole(file) and Destination.publish returned true }

  if not file.is_settled { return @salvage_unsettled(file, parts) }
  if not folder.is_vacant(file.path) { return kept_or_blocked(file, folder) }

  folder.with_draft(file.path, draft => {
    haul = @fetch(file, draft.file)
    if haul.obtained.has(false) { return salvage_draft(draft, file, haul, parts) }
    if folder.publish(draft, file, haul.modified) {
      :rebuilt
    } else {
      kept_or_blocked(file, folder)
    }
  })
}

// What's in the file's place may be the same, even if another rebuild has only just put it there.
fn kept_or_blocked(file: Wanted, folder: Destination) -> Outcome {
  if folder.has(file, file.ranges.map(_ => true)) { :kept } else { :blocked }
}

spec fn is_whole(file: Wanted) -> Bool {
  file.is_settled and every range in file.ranges { was_given(range, is_drafted: true) }
}

fn Rebuild.salvage_unsettled(edit self, file: Wanted, parts: read Destination?) -> Outcome {
  folder = parts else return :incomplete(file.ranges.map(range => range.is_settled()))
  if not folder.is_vacant(file.path) {
    haul = @fetch(file, none)
    if haul.is_empty() { return :incomplete(haul.obtained) }
    return salvaged_if(folder.has(file, haul.obtained), haul)
  }

  folder.with_draft(file.path, draft => {
    haul = @fetch(file, draft.file)
    if haul.is_empty() { return Outcome.incomplete(haul.obtained) }
    publish_salvage(draft, file, haul, folder)
  })
}

// Saves what there is of a settled file. That's copied from its draft, which may be on another
// disk, since a replica may not give the same bytes twice.
fn salvage_draft(draft: Draft, file: Wanted, haul: Haul, parts: read Destination?) -> Outcome {
  folder = parts else return :incomplete(haul.obtained)
  if haul.is_empty() { return :incomplete(haul.obtained) }
  if not folder.is_vacant(file.path) { return salvaged_if(folder.has(file, haul.obtained), haul) }

  folder.with_draft(file.path, second => {
    for index, range in file.ranges {
      if haul.obtained[index] { second.copy_range(draft, range) }
    }

    publish_salvage(second, file, haul, folder)
  })
}

fn publish_salvage(draft: Draft, file: Wanted, haul: Haul, folder: Destination) -> Outcome {
  salvaged_if(folder.publish(draft, file, haul.modified) or folder.has(file, haul.obtained), haul)
}

fn salvaged_if(is_there: Bool, haul: Haul) -> Outcome {
  if is_there { :salvaged(haul.obtained) } else { :blocked }
}

fn Rebuild.fetch(edit self, file: Wanted, draft: read io.File?) -> Haul {
  haul = @supply.fetch(file, draft)
  @report.add_haul(@supply.replicas, file.path, haul)
  haul
}
