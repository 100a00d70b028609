// Follows a recipe, one file at a time.
import io
import ./destination { Destination }
import ./plan { Plan, Wanted }
import ./rebuild_report { Outcome, RebuildReport }
import ./replicas { Replica }
import ./supply { Haul, Supply }

type Rebuild { supply: Supply, report: RebuildReport }

pub fn rebuild_all(plan: Plan, replicas: [Replica], folder_path: Path) -> RebuildReport {
  folder = Destination.open(folder_path, plan)
  var rebuild = Rebuild {
    supply: Supply.new(replicas, plan.block_size),
    report: RebuildReport.new(replicas.size),
  }

  for entry in plan.entries {
    match entry {
      :file(file) => {
        outcome = rebuild.restore(file, folder)
        rebuild.report.add_file(file, outcome)
      }
      :gap(path, reason) => rebuild.report.add_gap(path, reason)
    }
  }

  folder.sync()
  rebuild.report
}

fn Rebuild.restore(edit self, file: Wanted, folder: Destination) -> Outcome {
  if not file.is_settled {
    return :incomplete(file.ranges.map(range => range.is_settled()))
  }

  if not folder.is_vacant(file.path) {
    return if folder.has(file, file.ranges.map(_ => true)) { :kept } else { :blocked }
  }

  folder.with_draft(file.path, draft => {
    haul = @fetch(file, draft.file)
    if haul.obtained.has(false) { return Outcome.incomplete(haul.obtained) }
    if folder.publish(draft, file, haul.modified) { :rebuilt } else { :blocked }
  })
}

fn Rebuild.fetch(edit self, file: Wanted, draft: read io.File?) -> Haul {
  haul = @supply.fetch(file, draft)
  @report.add_haul(@supply.replicas, file.path, haul)
  haul
}
