// Runs the built server, for what a simulation can't show: real sockets, files and speed.
import exec
import json { Json }
import settings
import web

data Login is Json { name: Text, password: Text }
data Session is Json { token: Text }
data Area is Json { name: Text }

const officer_password = "the officer's password"

// Starts the server, and waits until it says that it's ready.
fn start() -> exec.Child {
  program = settings.program("PROGRAM") else panic("PROGRAM isn't set")
  options = exec.Start {
    output: :pipe,
    error: :inherit,
    settings: [
      exec.EnvVar { name: "OFFICER_NAME", value: "officer" },
      exec.EnvVar { name: "OFFICER_PASSWORD", value: officer_password },
    ],
    overrides: exec.any_environment(),
  }

  :started(server) = exec.start(program, options) else panic("the server didn't start")
  if Exec.stream(server, :output)?.next() is none { panic("the server didn't start") }
  server
}

fn main() {
  url = settings.url("URL") else panic("URL isn't set")
  server = start()
  var officer = web.Client { site: web.site(url) }
  login = Login { name: "officer", password: officer_password }
  officer.auth =
    web.bearer_from_secret(officer.post_json<Session>("/login", json.encode(login)).token, url)
  _ = officer.post_json<Area>("/areas", json.encode(Area { name: "13A" }))
  if exec.stop(server, :term, 10s) is not :exited(0) { panic("the server didn't stop cleanly") }
}
