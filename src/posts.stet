// The routes for posts.
import json { Json }
import server/http { Created, Reply, Request, Response, SignedIn }
import server/members
import server/verbs { Verbs }
import ./accounts
import ./paging { Listing }
import ./state { database, Post, PostId, PostText, State }

pub fn add_routes(edit router: http.Router<Text>) {
  router.write("POST /posts", create)
  router.read("GET /members/:name/posts", list)
}

pub data PostView is Json {
  id: PostId,
  author: Text,
  text: Text,
  posted_at: Moment,
  reactions: Int,
}

pub fn view(state: State, everyone: members.Members, id: PostId) -> PostView {
  post = state.post(id)
  PostView {
    id,
    author: accounts.name_of(everyone, post.author),
    text: post.text,
    posted_at: post.posted_at,
    reactions: state.reactions_to(id),
  }
}

data NewPost is Json { text: PostText }

fn create(caller: SignedIn<Text>, request: Request, new: NewPost) -> Response {
  database.write(request, caller, (state, tx) => {
    id = tx.new_id()
    state.posts.insert(id, Post { author: tx.user_id, text: new.text, posted_at: tx.now })
    Created(view(state, tx.members, id)).respond()
  })
}

// One member's posts, newest first. Any member may read them.
fn list(
  _: SignedIn<Text>,
  request: Request,
  name: Str,
  wanted: paging.Wanted,
) -> Listing<PostView> {
  everyone = database.members()
  author = accounts.id_of(everyone, name)
  database.read(request, state => {
    posts = state.posts.all_with_key(it => it.author, author).reversed()
    paging.listing(posts.page(wanted.from, wanted.limit, (id, _) => view(state, everyone, id)))
  })
}
