// Measures the built server's coins, by who picks first in each round of the pages that it sends.
// The other tests' random numbers are simulated.
import exec
import json
import ./built_server { enter, Page, Post, put, start }

const pages = 2_500
const rounds = 25

// The margin is six standard deviations, so fair coins fail this script once in ten million runs.
// It's 1.2 points either way for all the rounds together, and 6 for one round of each page.
fn check_even(what: Str, tosses: [Bool]) {
  heads = tosses.count(it => it)
  if (2 * heads - tosses.size).pow(2) > 36 * tosses.size {
    Log.line("{what} {heads} times in {tosses.size}")
    panic("the coins aren't fair")
  }
}

fn repeats(tosses: [Bool]) -> List<Bool> {
  List.filled_by(tosses.size - 1, i => tosses[i] == tosses[i + 1])
}

fn main() {
  server = start()
  (boss, ann) = (enter("/login", "boss"), enter("/join", "ann"))

  // The proposed ranking picks just the friend's posts, and the current one just the stranger's.
  for name in ["friend", "stranger"] {
    author = enter("/join", name)
    put(ann, "/following/{name}")
    if name == "friend" { put(author, "/following/ann") }
    post = json.object().put("text", name).finish()
    for _ in 0..rounds { _ = author.post_json<Post>("/posts", post) }
  }

  _ = boss.post("/rankings", :json(`{"name":"close","freshness":0,"closeness":1,"popularity":0}`))
  _ = boss.post("/trials", :json(`{"proposed":"close","percent":100}`))

  proposed_led = List.filled_by(pages, _ => {
    posts = ann.post_json<Page>("/pages?size={2 * rounds}", "\{}").posts
    List.filled_by(rounds, round => {
      (first, second) = (posts[2 * round].text, posts[2 * round + 1].text)
      if first == second { panic("one ranking picked twice in a round") }
      first == "friend"
    })
  })

  check_even("the proposed ranking led", proposed_led.flat_map(page => copy page))
  check_even("a round went like the one above it", proposed_led.flat_map(page => repeats(page)))
  for round in 0..rounds {
    of_round = proposed_led.map(page => page[round])
    check_even("the proposed ranking led round {round}", of_round)
    if round == 0 {
      check_even("a page began like the one before it", repeats(of_round))
    }
  }

  _ = exec.stop(server, :term, 10s)
}
