// Starts the server on data from before posts were on disk, and before trials had plans.
// slow/memory.py does that with a real old build.
import server/http
import server/members
import server/rules
import server/saved_state { Tx }
import server/saved_state_disk
import server/scenarios { start }
import server/store
import ./main
import ./scenes {
  begin_planned, follow, log_in, manager, open_page, publish, read_in_parts, Run, set_percent,
  sign_up, texts_on,
}
import ./state { Post, PostId }

with scenarios

data OldTrial { current: Text, proposed: Text, percent: Int, started_at: Moment, ended_at: Moment? }

type OldState {
  posts: store.Table<PostId, Post> = store.Table(),
  trials: store.Table<Text, OldTrial> = store.Table(),
}

OldState is store.Tables

OldState is saved_state.Stored {
  keeps_members = true
  fn rules(_before: OldState, _after: OldState, edit _tx: Tx) {}
}

const old_database = saved_state.Database<OldState>.new()

// More than one of `posts.complete_timelines`'s batches.
const old_posts = 600

// Saves Bo, his posts, an ended trial and a running one, and then listens.
fn old_main() {
  with saved_state.Store = saved_state_disk.open(old_database) {
    password = members.hash_password("bo password", old_database)
    old_database.change(rules.no_caller(), (state, tx) => {
      bo = members.add_account(edit tx, "bo", password, old_database)
      for i in 0..old_posts {
        state.posts.insert(tx.new_id(), Post { author: bo.id, text: "{i}", posted_at: tx.now })
      }

      for ended_at in [some(tx.now), none] {
        trial = OldTrial {
          current: "newest",
          proposed: "newest",
          percent: 5,
          started_at: tx.now,
          ended_at,
        }

        state.trials.insert(tx.new_id(), trial)
      }
    })

    http.serve(
      "127.0.0.1",
      8090,
      http.Config {},
      request => members.identify_caller(request, old_database.members()),
      http.coded_errors,
      router => router.health("/healthz", () => true),
      store: old_database.upkeep(),
    )
  }
}

fn either_build() -> u8 {
  if Env.get("BUILD") == "new" { return main.main() }
  old_main() catch e { panic("the old build failed: {e}") }
  0
}

test "old posts are all listed and served, whatever fails during the upgrade" {
  set_time_limit(120s)
  scenarios.run(either_build, () => {
    // Crashes also get runs of their own, so that one falls between two batches.
    if each(false, true) {
      simulate(only: [:crash], () => start(["BUILD=new"]))
    } else {
      simulate(() => start(["BUILD=new"]))
    }

    (ann, bo) = (sign_up("ann"), log_in("bo"))
    _ = publish(bo, "new")
    expected = ["new"] + List.filled_by(old_posts, i => "{i}").reversed()

    expect read_in_parts(ann, "/members/bo/posts", ["text"], 200) == expected
    follow(ann, bo)
    expect texts_on(open_page(ann, "size=50")) == expected[..50]
  })
}

test "old trials have no plan or verdict, and work as before" {
  scenarios.run(either_build, () => {
    start(["BUILD=new", "MANAGER_NAME=boss", "MANAGER_PASSWORD=boss password"])
    (boss, plan) = (manager(), `{"seconds":4}`)
    running = Run(boss, boss.get("/trials"), "items.0.")
    expect begin_planned(boss, "newest", 5, plan).status() == 409
    expect set_percent(boss, running.id, 50).status() == 200
    expect running.end().status() == 200

    listed = boss.get("/trials")
    for path in ["0.plan", "0.verdict", "1.plan", "1.verdict"] {
      expect listed.json_at("items.{path}") == "null"
    }

    expect begin_planned(boss, "newest", 5, plan).status() == 201
  })
}
