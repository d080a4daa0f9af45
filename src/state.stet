// The stored data, and the rules that it follows. Each change is synced to a log on disk before its
// response is sent.
import server/saved_state { Tx }
import server/store

pub type MemberId = Text

// Ids come from `tx.new_id()`, so a later one sorts after an earlier one.
pub type PostId = Text

pub type PostText = Text where 1 <= it.size <= 4_000
pub data Post { author: MemberId, text: PostText, posted_at: Moment }
pub data PostIndexes { author: store.Index<MemberId> }

pub PostIndexes is store.Indexes<PostId, Post> {
  fn add_keys(edit self, _id: PostId, post: Post) { @author.add(post.author) }
}

pub type State {
  pub posts: store.Table<PostId, Post, store.InMemory, PostIndexes> = store.Table(),

  // Since when a reader has followed an author, by reader and author.
  pub follows: store.Table<(MemberId, MemberId), Moment> = store.Table(),
}

pub State is store.Tables

pub const database = saved_state.Database<State>.new()

pub State is saved_state.Stored {
  keeps_members = true

  // This runs after every change, whichever route or job made it. If a rule is broken, nothing is
  // saved. Each rule has a test in state.tests.
  fn rules(before: State, after: State, edit tx: Tx) {
    // A new table won't compile until it's listed here.
    State { posts: _, follows: _ } = after

    guard_posts(before, after, edit tx)
    guard_follows(before, after, edit tx)
  }
}

fn guard_posts(before: State, after: State, edit tx: Tx) {
  only_added = after.posts.all_changes(before.posts, (_, old_post, new_post) => {
    old_post is none and new_post is some(post) and post.author == tx.user_id
  })

  tx.guard_rule("a post is added by its author, and never changes", only_added)

  within_quota = after.posts.all_new_values(
    before.posts,
    post => post.author,
    author => after.posts.count_by(it => it.author, author) <= 50_000,
  )

  tx.guard_rule(
    "a member has at most 50,000 posts",
    within_quota,
    message: "You have too many posts.",
  )
}

fn guard_follows(before: State, after: State, edit tx: Tx) {
  only_own = after.follows.all_changes(before.follows, ((reader, _), _, _) => reader == tx.user_id)
  tx.guard_rule("only a member chooses whom they follow", only_own)

  tx.guard_rule(
    "a member follows at most 5,000 others",
    after.follows.count_under(tx.user_id) <= 5_000,
    message: "You follow too many members.",
  )
}
