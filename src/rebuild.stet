// Follows a recipe, one file at a time.
import io
import ./destination { Destination, Draft }
import ./plan { Plan, Wanted }
import ./rebuild_report { Outcome, RebuildReport }
import ./replicas { Replica }
import ./supply { Haul, Supply }

type Rebuild { supply: Supply, report: RebuildReport }

pub fn rebuild_all(
  plan: Plan,
  replicas: [Replica],
  folder_path: Path,
  salvage_path: Path?,
) -> RebuildReport {
  folder = Destination.open(folder_path, plan)
  parts = if salvage_path is some(path) { Destination.open(path, plan) } else { none }
  var rebuild = Rebuild {
    supply: Supply.new(replicas, plan.block_size),
    report: RebuildReport.new(replicas.size),
  }

  for entry in plan.entries {
    match entry {
      :file(file) => {
        outcome = rebuild.restore(file, folder, parts)
        rebuild.report.add_file(file, outcome)
      }
      :gap(path, reason) => rebuild.report.add_gap(path, reason)
    }
  }

  folder.sync()
  if parts is some(second) { second.sync() }
  rebuild.report
}

// `parts` is the folder for salvaged files.
fn Rebuild.restore(
  edit self,
  file: Wanted,
  folder: Destination,
  parts: read Destination?,
) -> Outcome {
  if not file.is_settled { return @salvage_unsettled(file, parts) }
  if not folder.is_vacant(file.path) {
    return if folder.has(file, file.ranges.map(_ => true)) { :kept } else { :blocked }
  }

  folder.with_draft(file.path, draft => {
    haul = @fetch(file, draft.file)
    if haul.obtained.has(false) { return salvage_draft(draft, file, haul, parts) }
    if folder.publish(draft, file, haul.modified) { :rebuilt } else { :blocked }
  })
}

fn Rebuild.salvage_unsettled(edit self, file: Wanted, parts: read Destination?) -> Outcome {
  folder = parts else return :incomplete(file.ranges.map(range => range.is_settled()))
  if not folder.is_vacant(file.path) {
    haul = @fetch(file, none)
    if haul.is_empty() { return :incomplete(haul.obtained) }
    return salvaged_if(folder.has(file, haul.obtained), haul)
  }

  folder.with_draft(file.path, draft => {
    haul = @fetch(file, draft.file)
    if haul.is_empty() { return Outcome.incomplete(haul.obtained) }
    salvaged_if(folder.publish(draft, file, haul.modified), haul)
  })
}

// Saves what there is of a settled file. That's copied from its draft, which may be on another
// disk, since a replica may not give the same bytes twice.
fn salvage_draft(draft: Draft, file: Wanted, haul: Haul, parts: read Destination?) -> Outcome {
  folder = parts else return :incomplete(haul.obtained)
  if haul.is_empty() { return :incomplete(haul.obtained) }
  if not folder.is_vacant(file.path) { return salvaged_if(folder.has(file, haul.obtained), haul) }

  folder.with_draft(file.path, second => {
    for index, range in file.ranges {
      if haul.obtained[index] { second.copy_range(draft, range) }
    }

    salvaged_if(folder.publish(second, file, haul.modified), haul)
  })
}

fn salvaged_if(is_there: Bool, haul: Haul) -> Outcome {
  if is_there { :salvaged(haul.obtained) } else { :blocked }
}

fn Rebuild.fetch(edit self, file: Wanted, draft: read io.File?) -> Haul {
  haul = @supply.fetch(file, draft)
  @report.add_haul(@supply.replicas, file.path, haul)
  haul
}
