// What the scripts in this folder share. Each starts in an empty folder, with the built program's
// path in PROGRAM and its address in URL.
import exec
import json { Json }
import settings
import web

pub data Tables is Json { sender: List<Text>, receiver: List<Text> }

// Starts the server, and waits until it says that it's ready.
pub fn start(night_every: Setting, memory: Setting? = none) -> exec.Child {
  program = settings.program("PROGRAM") else panic("PROGRAM isn't set")
  var variables: List<exec.EnvVar> = [exec.EnvVar { name: "NIGHT_EVERY", value: night_every }]
  if memory is some(value) { variables.push(exec.EnvVar { name: "STET_MEMORY", value }) }
  options = exec.Start {
    output: :pipe,
    error: :inherit,
    overrides: exec.any_environment(),
    settings: variables,
  }

  :started(server) = exec.start(program, options) else panic("the server didn't start")
  if Exec.stream(server, :output)?.next() is none { panic("the server didn't start") }
  server
}

data Joined is Json { token: Text }

// Returns a new member, who's signed in.
pub fn join(name: Str) -> web.Client {
  url = settings.url("URL") else panic("URL isn't set")
  var api = web.Client { site: web.site(url) }
  body = json.object().put("name", name).put("password", "a long password").finish()
  token = api.post_json<Joined>("/join", body).token
  api.auth = web.bearer_from_secret(copy token, url)
  api
}
