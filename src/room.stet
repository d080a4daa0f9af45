// Keeps the rows in memory to a share of it. The store alone would let them take three quarters,
// but pages then fill the disk tables' caches, which never shrink, and every request is refused.
import error
import runtime
import server/config
import server/members
import server/rules
import ./state { database, Room, State }

// The rest is for the disk tables' cache, indexes and unwritten rows, for the program, and for
// requests. That cache stops growing at 32 MB. slow/full_server.py checks that this leaves enough.
fn share_of(limit: Size) -> Size {
  max(limit / 10 * 3 - (4 << 20), 0) + max(limit / 8 - (32 << 20), 0)
}

// Call it at each start, once the first manager has been added.
pub fn measure() {
  limit = runtime.read(:memory_limit)
  room = Room { bytes: limit.map(it => share_of(Size(it))), members: count(database.members()) }
  if database.state().room == room { return }

  database.change(rules.no_caller(), (state, tx) => {
    tx.allow_when_full()
    state.room = room
  })
}

fn count(everyone: members.Members) -> Size {
  var total = 0, after = ""
  loop {
    part = everyone.list(after, 200)
    total += part.items.size
    after = part.next else return total
  }
}

// Call it before adding a row. It fails as the store does when memory is full.
pub fn check(state: State, status: u16 = 507) {
  claim succeeds == state.has_room()

  if not state.has_room() {
    fail error.new_with_cause(status, "the rows have had their share of memory", :no_memory)
  }
}

// The store refuses a change that adds to memory some way after this turns false, even if the rows
// have room. It counts the program's code too, which is a tenth of a small limit.
pub fn has_spare_memory() -> Bool {
  config.has_memory_for_growth(runtime.read(:code_memory) else 0)
}
