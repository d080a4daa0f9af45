// Helpers for the scripts that run the built server.
import exec
import json { Json }
import settings
import web

data Session is Json { token: Text }
pub data Post is Json { id: Text, text: Text }
pub data Page is Json { id: Text, posts: List<Post> }

const password = "a long password"

// Starts the server, and waits until it says that it's ready.
pub fn start(memory: Str = "256M") -> exec.Child {
  program = settings.program("PROGRAM") else panic("PROGRAM isn't set")
  options = exec.Start {
    output: :pipe,
    error: :inherit,
    env: [
      exec.Variable { name: "MANAGER_NAME", value: "boss" },
      exec.Variable { name: "MANAGER_PASSWORD", value: password },
      exec.Variable { name: "STET_MEMORY", value: memory },
    ],
    overrides: exec.any_environment(),
  }

  :started(server) = exec.start(program, options) else panic("the server didn't start")
  if Exec.stream(server, :output)?.next() is none { panic("the server didn't start") }
  server
}

pub fn enter(path: Url, name: Str) -> web.Client {
  url = settings.url("URL") else panic("URL isn't set")
  var client = web.Client { site: web.site(url) }
  login = json.object().put("name", name).put("password", password).finish()
  client.auth = web.bearer_from_secret(client.post_json<Session>(path, login).token, url)
  client
}

pub fn put(client: web.Client, path: Url) {
  _ = client.request(path, web.Request { method: "PUT" })
}
