// The routes for posts.
import json { Json }
import server/http { Created, Reply, Request, Response, SignedIn }
import server/members
import server/verbs { Verbs }
import ./accounts
import ./paging { Listing }
import ./state { database, Post, PostId, PostText }

pub fn add_routes(edit router: http.Router<Text>) {
  router.write("POST /posts", create)
  router.read("GET /members/:name/posts", list)
}

pub data PostView is Json { id: PostId, author: Text, text: Text, posted_at: Moment }

pub fn view(everyone: members.Members, id: PostId, post: Post) -> PostView {
  PostView {
    id,
    author: accounts.name_of(everyone, post.author),
    text: post.text,
    posted_at: post.posted_at,
  }
}

data NewPost is Json { text: PostText }

fn create(caller: SignedIn<Text>, request: Request, new: NewPost) -> Response {
  database.write(request, caller, (state, tx) => {
    id = tx.new_id()
    post = Post { author: tx.user_id, text: new.text, posted_at: tx.now }
    state.posts.insert(id, post)
    Created(view(tx.members, id, post)).respond()
  })
}

// One member's posts, newest first. Any member may read them.
fn list(
  _: SignedIn<Text>,
  request: Request,
  name: Str,
  wanted: paging.Wanted,
) -> Listing<PostView> {
  everyone = database.members()
  author = accounts.id_of(everyone, name)
  database.read(request, state => {
    posts = state.posts.all_with_key(it => it.author, author).reversed()
    paging.listing(posts.page(wanted.from, wanted.limit, (id, post) => view(everyone, id, post)))
  })
}
