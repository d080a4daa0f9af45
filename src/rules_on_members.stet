// The rules on members' posts, follows and roles.
part of state

fn keep_member_rules(before: State, after: State, edit tx: Tx) {
  kept_posts = tx.keeps_rule(
    "a post is added by its author, and never changes",
    after.posts.all_changes(before.posts, (_, old_post, new_post) => {
      old_post is none and new_post is some(post) and post.author == tx.user_id
    }),
  )
  proved require kept_posts

  kept_timelines = tx.keeps_rule(
    "a post is in its author's timeline with its time, and nothing else is",
    timelines_match_posts(before, after),
  )
  proved require kept_timelines

  kept_follows = tx.keeps_rule(
    "only a member chooses whom they follow",
    after.follows.all_changes(before.follows, ((reader, _), _, _) => reader == tx.user_id),
  )
  proved require kept_follows

  // Otherwise a manager could appoint a second account, which would outlast their dismissal.
  tx.guard_rule(
    "only the first manager appoints or dismisses managers",
    tx.members.new_roles().is_empty() or tx.role >= first_manager_role,
  )
}

fn timelines_match_posts(before: State, after: State) -> Bool {
  has_new_posts = after.posts.all_changes(before.posts, (id, _, new_post) => {
    post = new_post else return true
    after.timelines.has((post.author, id))
  })

  has_new_posts and after.timelines.all_changes(before.timelines, ((author, id), _, new_time) => {
    post = after.posts.get(id) else return false
    post.author == author and new_time == post.posted_at
  })
}
