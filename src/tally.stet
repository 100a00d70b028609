// Adds up a whole survey, by disk.
import ./findings { Finding, Health, health_of }
import ./survey { Survey }
import ./walk { Gap }

// `files` counts the files that have each finding. One file may have several.
pub data DiskTally {
  intact_files: Int = 0,
  files: Map<Finding, Int> = Map(),
  outvoted_bytes: Int = 0,
  disputed_bytes: Int = 0,
  unreadable_bytes: i128 = 0,  // A corrupt inode can claim any length.
  unlisted_folders: Int = 0,
}

pub fn DiskTally.files_with(self, finding: Finding) -> Int { @files.get(finding) else 0 }

fn DiskTally.add(edit self, health: Health) {
  claim @is_after(old self, health)

  if health.findings.is_empty() { @intact_files += 1 }
  for done, finding in health.findings {
    invariant every kind: Finding {
      @files_with(kind) == (old self).files_with(kind) + health.findings[..done].count_of(kind)
    }

    @files.get_or_insert(finding, 0) += 1
  }

  @outvoted_bytes += health.outvoted_bytes
  @disputed_bytes += health.disputed_bytes
  @unreadable_bytes += health.unreadable_bytes
}

spec fn DiskTally.is_after(self, before: DiskTally, health: Health) -> Bool {
  @intact_files == before.intact_files + (if health.findings.is_empty() { 1 } else { 0 })
    and @outvoted_bytes == before.outvoted_bytes + health.outvoted_bytes
    and @disputed_bytes == before.disputed_bytes + health.disputed_bytes
    and @unreadable_bytes == before.unreadable_bytes + health.unreadable_bytes
    and @unlisted_folders == before.unlisted_folders
    and every finding: Finding {
      @files_with(finding) == before.files_with(finding) + health.findings.count_of(finding)
    }
}

pub table Verdict | exit_code: u8 {
  all_agree       | 0
  recoverable     | 1
  unsettled       | 3
}

pub type Tally {
  pub readonly disks: List<DiskTally>,
  pub readonly settled_files: Int = 0,
  pub readonly unsettled_files: Int = 0,
  pub readonly skipped_names: Int = 0,
}
  claim @unsettled_files >= 0
  claim every method { @unsettled_files >= old @unsettled_files }

pub fn Tally.new(replica_count: Size) -> Tally {
  Tally { disks: List.filled(replica_count, DiskTally {}) }
}

pub fn Tally.add_file(edit self, survey: Survey) {
  claim if survey.recipe.steps.any(step => step.ruling is :unsettled(_)) { @unsettled_files > 0 }
  claim @disks.size == (old @disks).size
  claim every replica in 0..min(@disks.size, survey.holdings.size) {
    @disks[replica].is_after((old @disks)[replica], health_of(survey, replica))
  }

  if survey.is_settled() { @settled_files += 1 } else { @unsettled_files += 1 }
  for replica in 0..@disks.size { @disks[replica].add(health_of(survey, replica)) }
}

pub fn Tally.add_gap(edit self, gap: Gap) {
  claim match gap {
    :unlisted(replica, _) =>
      @disks[replica].unlisted_folders == (old @disks)[replica].unlisted_folders + 1
    :folder_link | :special_file => @skipped_names == old @skipped_names + 1
  }

  match gap {
    :unlisted(replica, _) => @disks[replica].unlisted_folders += 1
    :folder_link | :special_file => @skipped_names += 1
  }
}

pub fn Tally.file_count(self) -> Int { @settled_files + @unsettled_files }

// A folder that couldn't be listed may hide a file that no other replica has.
pub fn Tally.verdict(self) -> Verdict {
  claim (result is :unsettled)
    == (@unsettled_files > 0 or any disk in @disks { disk.unlisted_folders > 0 })

  // The operator is never told that all is well while there's something to read about.
  claim if result is :all_agree {
    @skipped_names <= 0 and every disk in @disks {
      every finding: Finding { disk.files_with(finding) == 0 }
    }
  }

  if @unsettled_files > 0 or @disks.any(disk => disk.unlisted_folders > 0) { return :unsettled }
  if @skipped_names > 0 or @disks.any(disk => not disk.files.is_empty()) { return :recoverable }
  :all_agree
}
