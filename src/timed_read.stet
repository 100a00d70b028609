// Reads from a disk that may never answer.
import cores
import io
import tasks

const read_time_limit = 30s

// Returns none if the read runs out of time. `read_at` has a limit of its own, but it repeats a
// failed read on the main thread, where a stall would stop the whole command.
pub fn read_in_time(file: io.File, at: Int, size: Size) -> List<u8>? {
  // Only the disk or the runtime can end a read. A claim can't name `limit_waits` or
  // `cancel_reason`, so these name the operations behind them.
  claim before tasks.Tasks.enter_scope(_, ms) { ms == 30_000 }
  claim if succeeds and result is none { tasks.Tasks.why returned some(:timed_out) }
  claim if fails io.Error(failure) {
    io.File.read_at failed _ or (failure.reason is :canceled and tasks.Tasks.why called)
  }

  tasks.limit_waits(read_time_limit, () => {
    cores.without_blocking(() => {
      var piece = List.filled(size, u8(0))
      piece.truncate(file.read_at(at, edit piece))
      some(piece)
    }) catch cores.Interrupted(_) {
      if tasks.cancel_reason() != :timed_out { fail file.error(:canceled) }
      none
    }
  })
}

// Whether the system has failed no read of the file, and none has run out of time.
pub spec fn has_read_well(ours: io.File) -> Bool {
  (every io.File.read_at(file, _, _) failed _ { file.name != ours.name })
    and every read_in_time(file, _, _) returned piece {
      file.name != ours.name or piece is not none
    }
}
