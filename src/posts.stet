// The routes for posts.
import json { Json }
import server/http { Created, Reply, Request, Response, SignedIn }
import server/members
import server/rules
import server/verbs { Verbs }
import ./accounts
import ./paging { Listing }
import ./room
import ./state { database, MemberId, Post, PostId, PostText, State }

pub fn add_routes(edit router: http.Router<Text>) {
  router.write("POST /posts", create)
  router.read("GET /members/:name/posts", list)
}

pub data PostView is Json {
  id: PostId,
  author: Text,
  text: Text,
  posted_at: Moment,
  reactions: Int,
}

pub fn view(state: State, everyone: members.Members, id: PostId) -> PostView {
  post = state.post(id)
  PostView {
    id,
    author: accounts.name_of(everyone, post.author),
    text: post.text,
    posted_at: post.posted_at,
    reactions: state.reactions_to(id),
  }
}

data NewPost is Json { text: PostText }

fn create(caller: SignedIn<Text>, request: Request, new: NewPost) -> Response {
  database.write(request, caller, (state, tx) => {
    room.check(state)
    id = tx.new_id()
    state.posts.insert(id, Post { author: tx.user_id, text: new.text, posted_at: tx.now })
    state.timelines.insert((tx.user_id, id), tx.now)
    Created(view(state, tx.members, id)).respond()
  })
}

// One member's posts, newest first. Any member may read them.
fn list(
  _: SignedIn<Text>,
  request: Request,
  name: Str,
  wanted: paging.Wanted,
) -> Listing<PostView> {
  everyone = database.members()
  author = accounts.id_of(everyone, name)
  database.read(request, state => {
    timeline = state.timelines.all().under(author).reversed()
    page = timeline.page(wanted.from, wanted.limit, ((_, id), _) => view(state, everyone, id))
    paging.listing(page)
  })
}

// Data from before there were timelines has posts that aren't in one. This adds them, a batch to
// each change. If it's cut short, the next start does it again.
pub fn complete_timelines() {
  var last: PostId? = none
  loop {
    last = database.change(rules.no_caller(), (state, tx) => {
      if state.timelines.size() == state.posts.size() { return none }

      tx.allow_when_full()  // These posts took more memory than this before they moved to disk.
      batch = state.posts.all().after(last).limit(500).keys()
      add_to_timelines(edit state, batch)
      copy batch.last()
    })

    if last is none { return }
  }
}

fn add_to_timelines(edit state: State, ids: [PostId]) {
  claim identical(state, State { ..old state, timelines: state.timelines })

  spec was = state
  for id in ids {
    invariant every key: (MemberId, PostId) {
      state.timelines.row(key) == was.timelines.row(key)
        or (was.posts.row(key.1) is some(post)
          and post.author == key.0
          and state.timelines.row(key) == post.posted_at)
    }

    post = state.post(id)
    state.timelines.put((post.author, id), post.posted_at)
  }
}
