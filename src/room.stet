// Whether there's room in memory for more rows.
import runtime
import server/config

// The store refuses a change that adds to memory some way after this turns false. It counts the
// program's code too, which is a tenth of a small limit.
pub fn has_spare_memory() -> Bool {
  config.has_memory_for_growth(runtime.read(:code_memory) else 0)
}
