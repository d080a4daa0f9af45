// Sends the built server more text than it has memory for, so this fails if anything keeps posts'
// texts there: a table, an index, a cache or the replies that are kept for retries.
// slow/memory.py does the same at the full quotas.
import codec
import exec
import json
import tasks
import ./built_server { enter, Page, Post, put, start }

const memory = "96M"
const authors = 4

// That's about 120 MB in all.
const posts_each = 10_000

// Of 2,000 to 4,000 bytes.
fn any_long_text() -> Text { codec.hex(Random.bytes(1_000 + Random.below(1_001))) }

// Returns the author's last 50 posts, newest first.
fn flood(name: Str) -> List<Post> {
  var author = enter("/join", name), last = List<Post>()
  for i in 0..posts_each {
    author.headers = [("idempotency-key", "{i}")]
    text = any_long_text()
    post = author.post_json<Post>("/posts", json.object().put("text", text).finish())
    if i >= posts_each - 50 { last.push(Post { id: post.id, text }) }
  }

  last.reversed()
}

// A new member joins, posts, follows the author, reads their posts and reacts.
fn take_part(name: Str, author: Str, expected: [Post]) {
  member = enter("/join", name)
  _ = member.post_json<Post>("/posts", json.object().put("text", any_long_text()).finish())
  put(member, "/following/{author}")
  page = member.post_json<Page>("/pages?size=50", "\{}")
  if page.posts != expected { panic("the page doesn't have the posts that were sent") }
  put(member, "/pages/{page.id}/reactions/{page.posts[0].id}")
}

fn main() {
  var server = start(memory)
  newest = tasks.map_index(authors, i => flood("author{i}"))
  take_part("ann", "author0", newest[0])

  _ = exec.stop(server, :kill, 0s)
  server = start(memory)
  take_part("bo", "author1", newest[1])
  _ = exec.stop(server, :term, 10s)
}
