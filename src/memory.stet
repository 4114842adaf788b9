// Nothing that's recorded is ever removed, so the memory can fill. The store refuses all but the
// smallest writes at 75% of the limit. Large ones stop sooner, to leave the rest for overrides.
import error
import server/config

// It's enough for a run of every route to report a pass for each leg.
const bytes_kept_for_reports = 12 << 20

// A change can't measure the memory, so a handler does that first. It calls `check` inside the
// change, so that a retry of something that was saved isn't refused.
pub type Room { is_left: Bool }

// This runs out at 70%.
pub fn room_for_reports() -> Room { Room { is_left: config.has_memory_for_growth() } }

pub fn room_for_runs_and_map() -> Room {
  Room { is_left: config.has_memory_for_growth(bytes_kept_for_reports) }
}

pub fn Room.check(self) {
  if not @is_left {
    fail error.new(507, "the memory is nearly full, so raise STET_MEMORY", code: "memory")
  }
}
