// The routes for posts.
import json { Json }
import server/http { Created, Reply, Request, Response, SignedIn }
import server/members
import server/verbs { Verbs }
import ./accounts
import ./state { database, Post, PostId, PostText }

pub fn add_routes(edit router: http.Router<Text>) { router.write("POST /posts", create) }

pub data PostView is Json { id: PostId, author: Text, text: Text, posted_at: Moment }

pub fn view(everyone: members.Members, id: PostId, post: Post) -> PostView {
  PostView {
    id,
    author: accounts.name_of(everyone, post.author),
    text: post.text,
    posted_at: post.posted_at,
  }
}

data NewPost is Json { text: PostText }

fn create(caller: SignedIn<Text>, request: Request, new: NewPost) -> Response {
  database.write(request, caller, (state, tx) => {
    id = tx.new_id()
    post = Post { author: tx.user_id, text: new.text, posted_at: tx.now }
    state.posts.insert(id, post)
    Created(view(tx.members, id, post)).respond()
  })
}
