// Wraps a fake disk, so that a file's own bytes say where it has bad or slow sectors.
import system { OpenFile }
import tasks

// A read that touches a ! fails, and leaves junk behind. One that touches a ~ takes `slow_read`.
// One that gets to a $ stops there, as if the file had ended.
pub data AgingDisk { slow_read: Duration = 1h }

pub AgingDisk is Disk {
  fn read_at_yielding(self, file: OpenFile, at: Int, edit into: [u8]) -> Disk.read_at_yielding {
    :ok(count) = Disk.read_at(file, at, edit into) else return :failed(:other)

    // The caller's time limit interrupts the sleep.
    if into[..count].has('~') and tasks.sleep(@slow_read) is not :woke { return :canceled }
    if not into[..count].has('!') { return :ok(into[..count].find_or_end('$')) }

    for edit byte in into { byte = 'a' }
    :failed(:other)
  }

  forward open, open_like, open_to_change, open_above, save_target, draft, draft_in_turn, draft_like
  forward create_to_replace, publish, copy_range, read_at, write_at, sync, sync_yielding, resize
  forward reserve, truncate_and_reopen, size, stat_file, lock, is_locked, sync_parent, unlink
  forward keep_open, free_space, close, real_path
}
