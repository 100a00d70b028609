// Reads from a disk that may never answer.
import cores
import io
import tasks

const read_time_limit = 30s

// `read_at` has a limit of its own, but it repeats a failed read on the main thread, where a stall
// would stop the whole survey.
pub fn read_in_time(file: io.File, at: Int, size: Size) -> List<u8> {
  tasks.limit_waits(read_time_limit, () => cores.without_blocking(() => {
    var piece = List.filled(size, u8(0))
    piece.truncate(file.read_at(at, edit piece))
    piece
  })) catch cores.Interrupted(_) {
    fail file.error(if tasks.is_canceled() { :canceled } else { :busy })
  }
}
