// Runs a trial on the built server, with real sockets and files, and the largest page there can be.
// slow/largest.py takes the server to its quotas.
import exec
import json { Json }
import unix
import ./built_server { enter, Page, Post, put, start }

data Trial is Json { id: Text }
data Credits is Json { current: Int, proposed: Int }
data Report is Json { reactions: Credits, ties: Int }

const longest_post = 4_000
const largest_page = 50

fn main() {
  var server = start()
  (boss, ann, bo) = (enter("/login", "boss"), enter("/join", "ann"), enter("/join", "bo"))
  put(ann, "/following/bo")
  longest = json.object().put("text", "\u{1}".repeat(longest_post)).finish()  // JSON escapes these.
  for _ in 0..=largest_page { _ = bo.post_json<Post>("/posts", longest) }

  _ = boss.post("/rankings", :json(`{"name":"hot","freshness":0,"closeness":0,"popularity":1}`))
  trial = boss.post_json<Trial>("/trials", `{"proposed":"hot","percent":100}`)
  page = ann.post_json<Page>("/pages?size={largest_page}", "\{}")
  if page.posts.size != largest_page { panic("the page isn't full") }

  // The page, and who picked each post, are really on the disk.
  _ = exec.stop(server, :kill, 0s)
  server = start()
  if ann.get_json<Page>("/pages/{page.id}") != page { panic("the page has changed") }
  for post in page.posts + page.posts { put(ann, "/pages/{page.id}/reactions/{post.id}") }

  report = boss.get_json<Report>("/trials/{trial.id}/report")
  if report != (Report { reactions: Credits { current: 25, proposed: 25 }, ties: 1 }) {
    panic("each ranking should have half of the reactions")
  }

  // On Windows, :term is a kill.
  stopped = exec.stop(server, :term, 10s)
  if stopped is not :exited(0) and Process.system() is not :windows {
    panic("the server didn't stop cleanly")
  }
}
