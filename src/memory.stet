// Nothing that's recorded is ever removed, so the memory can fill. The store refuses all but the
// smallest writes at 75% of the limit. To leave room for overrides, other large writes stop
// at 70%, less the bytes that are kept here.
import error
import server/config
import server/saved_state { Tx }

// An override on the largest run works in about 6 MB.
const bytes_kept_for_overrides = 8 << 20

// It's enough for a run of every route to report a pass for each leg.
const bytes_kept_for_reports = 12 << 20

// A change can't measure the memory, so a handler does that first. It calls `check` inside the
// change, so that a retry of something that was saved isn't refused.
pub type Room { is_left: Bool }

pub fn room_for_reports() -> Room {
  Room { is_left: config.has_memory_for_growth(bytes_kept_for_overrides) }
}

// For new runs, forecasts, and saves of areas, sections and routes. They stop first, so that the
// trucks that are out can still report.
pub fn room_for_what_can_wait() -> Room {
  Room { is_left: config.has_memory_for_growth(bytes_kept_for_overrides + bytes_kept_for_reports) }
}

pub fn Room.check(self) {
  if not @is_left {
    fail error.new(507, "the memory is nearly full, so raise STET_MEMORY", code: "memory")
  }
}

// A write that finds nothing to change calls this. Otherwise its Idempotency-Key and its reply
// would be kept for a day, and a client that's stuck in a loop would fill the memory. It discards
// any edits too.
pub fn leave_key_unused(edit tx: Tx) { tx.rollback() }
