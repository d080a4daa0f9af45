// Decides what is held back when memory is short. That can be so in three ways:
//
// 1. The rows have had their share (`rows_have_room`). Joining gets 503, a new post, follow or
//    reaction gets 507, and a trial counts no new reader.
// 2. The store is close to refusing changes that add to memory (`store_memory`). A trial counts no
//    new reader, so that the store doesn't refuse their page.
// 3. Saved pages have taken most of what's left (`must_slow_pages`). New pages wait their turn.
import error
import runtime
import tasks
import server/config
import server/rate
import server/rules
import ./state { database, for_each_member, Room, State }

// 1. The rows' share. The store alone would let them take three quarters of memory, but pages then
// fill the disk tables' caches, which never shrink, and every request is refused.

pub fn rows_have_room(state: State) -> Bool {
  bytes_in_rows(state) < (state.room.bytes else return true)
}

// About how much memory is taken by the rows that members add. The process's own figure won't do,
// as it includes the disk tables' caches, and doesn't say how much more those will want. A member's
// cost includes one session that's in use.
pub fn bytes_in_rows(state: State) -> i128 {
  950 * i128(state.room.members)
    + 60 * i128(state.timelines.size())
    + 50 * i128(state.follows.size())
    + 100 * i128(state.participants.size())
    + 500 * i128(state.reactions.size())
}

// The rest is for the disk tables' cache, indexes and unwritten rows, for the program, and for
// requests. That cache stops growing at 32 MB. slow/full_server.py checks that this leaves enough.
fn share_of(limit: Size) -> Size {
  max(limit / 10 * 3 - (4 << 20), 0) + max(limit / 8 - (32 << 20), 0)
}

// Call it at each start, once the first manager has been added.
pub fn save_share_and_member_count() {
  room = measure()
  if database.state().room == room { return }

  database.change(rules.no_caller(), (state, tx) => {
    tx.allow_when_full()
    state.room = room
  })
}

fn measure() -> Room {
  var members = 0
  for_each_member(database.members(), _ => members += 1)
  Room { bytes: runtime.read(:memory_limit).map(it => share_of(Size(it))), members }
}

// Call it before adding a row. It fails as the store does when memory is full.
pub fn check(state: State, status: u16 = 507) {
  claim succeeds == rows_have_room(state)

  if not rows_have_room(state) {
    fail error.new_with_cause(status, "the rows have had their share of memory", :no_memory)
  }
}

// Call it in the change that adds a member.
pub fn count_new_member(edit state: State) {
  check(state, 503)
  state.room.members += 1
}

// 2. The store's own limit. It refuses a change that adds to memory some way after this turns
// `nearly_full`, even if the rows have room.

pub type StoreMemory = can_grow | nearly_full

// Call it before a change begins. The store counts the program's code too, which is a tenth of a
// small limit.
pub fn store_memory() -> StoreMemory {
  code = runtime.read(:code_memory) else 0
  if config.has_memory_for_growth(code) { :can_grow } else { :nearly_full }
}

// Whether a trial may add a row for a reader whom it hasn't served yet.
pub fn can_count_reader(state: State, memory: StoreMemory) -> Bool {
  memory == :can_grow and rows_have_room(state)
}

// 3. The pace of pages. Each saved page takes a few bytes of memory until it expires, so enough of
// them would outgrow any share. Stopping them altogether wouldn't do, since it takes more rows to
// get the unwritten ones written.

// At this pace, a week's worth is a megabyte or two.
const slow_pace = rate.Rate { name: "pages when memory is tight", n: 1, per: 1s, burst: 60 }

// Call it before saving a page. It waits up to two seconds, which is enough for a lone reader's
// turn, and for the store to write a file and free its rows.
pub fn pace_page() {
  for _ in 0..40 {
    if not must_slow_pages() or rate.spend(slow_pace, "", 1) { return }
    _ = tasks.sleep(50ms)
  }

  fail error.new_with_cause(503, "pages are coming too fast for the memory that's left", :no_memory)
}

// The store refuses logins from 77%, and pages from 84% less the program's code. Some way past
// that, the server can't take requests.
fn must_slow_pages() -> Bool {
  limit = runtime.read(:memory_limit) else return false
  used = runtime.read(:memory_long_lived) else return false
  used > min(limit / 100 * 76, limit / 100 * 84 - allowance_for_code)
}

// It's more than the runtime's `code_memory` under any limit from 32 MB up. That was measured as
// 6.5 MB under a limit of 32, 4 MB under 48, and nothing under 96.
const allowance_for_code = 7_500 << 10
