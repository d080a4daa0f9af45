// Keeps the rows in memory to a share of it. The store alone would let them take three quarters,
// but pages then fill the disk tables' caches, which never shrink, and every request is refused.
import error
import runtime
import tasks
import server/config
import server/members
import server/rate
import server/rules
import ./state { database, Room, State }

// The rest is for the disk tables' cache, indexes and unwritten rows, for the program, and for
// requests. That cache stops growing at 32 MB. slow/full_server.py checks that this leaves enough.
fn share_of(limit: Size) -> Size {
  max(limit / 10 * 3 - (4 << 20), 0) + max(limit / 8 - (32 << 20), 0)
}

// Call it at each start, once the first manager has been added.
pub fn measure() {
  limit = runtime.read(:memory_limit)
  room = Room { bytes: limit.map(it => share_of(Size(it))), members: count(database.members()) }
  if database.state().room == room { return }

  database.change(rules.no_caller(), (state, tx) => {
    tx.allow_when_full()
    state.room = room
  })
}

fn count(everyone: members.Members) -> Size {
  var total = 0, after = ""
  loop {
    part = everyone.list(after, 200)
    total += part.items.size
    after = part.next else return total
  }
}

// Call it before adding a row. It fails as the store does when memory is full.
pub fn check(state: State, status: u16 = 507) {
  claim succeeds == state.has_room()

  if not state.has_room() {
    fail error.new_with_cause(status, "the rows have had their share of memory", :no_memory)
  }
}

// The store refuses a change that adds to memory some way after this turns false, even if the rows
// have room. It counts the program's code too, which is a tenth of a small limit.
pub fn has_spare_memory() -> Bool {
  config.has_memory_for_growth(runtime.read(:code_memory) else 0)
}

// Each saved page takes a few bytes of memory until it expires, so enough of them would outgrow any
// share. When memory is tight they go at this pace, at which a week's worth is a megabyte or two.
// Stopping them altogether wouldn't do, since it takes more rows to get the unwritten ones written.
const tight_pace = rate.Rate { name: "pages when memory is tight", n: 1, per: 1s, burst: 60 }

// Call it before saving a page. It waits up to two seconds, which is enough for a lone reader's
// turn, and for the store to write a file and free its rows.
pub fn pace_page() {
  for _ in 0..40 {
    if not is_tight() or rate.spend(tight_pace, "", 1) { return }
    _ = tasks.sleep(50ms)
  }

  fail error.new_with_cause(503, "pages are coming too fast for the memory that's left", :no_memory)
}

// The store refuses logins from 77%, and pages from 84% less the program's code. Some way past
// that, the server can't take requests.
fn is_tight() -> Bool {
  limit = runtime.read(:memory_limit) else return false
  used = runtime.read(:memory_long_lived) else return false
  used > min(limit / 100 * 76, limit / 100 * 84 - largest_code)
}

const largest_code = 7_500 << 10
