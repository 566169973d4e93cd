// Stops loads and new passes while there's still memory for reviews, each of which adds to its
// pass's history. The store keeps a reserve, but would let the admin's small changes use all of it.
import error
import server/config

pub data Room { is_left: Bool }

// Call this just before the change, which can't measure memory itself.
pub fn measure() -> Room { Room { is_left: config.has_memory_for_growth() } }

// Call this inside the change, so that a repeated request still gets its stored response.
pub fn Room.check(self) {
  if not @is_left {
    full = error.new(507, "the rest of memory is kept for reviews", code: "memory")
    fail error.with_client_message(full, "there's no room to save it")
  }
}
