// Starts and calls the built server, for the scripts in this folder.
import exec
import json
import settings
import web
import ./bodies { run_of }

pub fn start(memory: Setting? = none, folder: Setting = "data") -> exec.Child {
  program = settings.program("PROGRAM") else panic("PROGRAM isn't set")
  var variables: List<exec.EnvVar> = [
    exec.EnvVar { name: "ADMIN_NAME", value: "admin" },
    exec.EnvVar { name: "ADMIN_PASSWORD", value: "a long password" },
    exec.EnvVar { name: "DATA", value: folder },
  ]
  if memory is some(limit) {
    variables.push(exec.EnvVar { name: "STET_MEMORY", value: limit })
  }

  options = exec.Start { output: :pipe, overrides: exec.any_environment(), settings: variables }
  :started(server) = exec.start(program, options) else panic("the server didn't start")
  if Exec.stream(server, :output)?.next() is none { panic("the server didn't start") }
  server
}

pub fn log_in(name: Str) -> web.Client {
  url = settings.url("URL") else panic("URL isn't set")
  guest = web.Client { site: web.site(url) }
  form = json.object().put("name", name).put("password", "a long password").finish()
  token = send(guest, "POST", "/login", form).at("token").text()
  web.Client { site: web.site(url), auth: web.bearer_from_secret(copy token, url) }
}

fn hire(admin: web.Client, role: Str) -> web.Client {
  form = json.object().put("name", role).put("password", "a long password").put("role", role)
  _ = send(admin, "POST", "/accounts", form.finish())
  log_in(role)
}

pub data Staff { engineer: web.Client, supervisor: web.Client, truck: web.Client }

// Gives a fresh server one account in each role, and logs them in.
pub fn hire_staff() -> Staff {
  admin = log_in("admin")
  Staff {
    engineer: hire(admin, "engineer"),
    supervisor: hire(admin, "supervisor"),
    truck: hire(admin, "truck"),
  }
}

pub fn send(client: web.Client, method: Str, path: Url, body: Str) -> json.Doc {
  client.request(path, web.Request { method, body: :bytes("application/json", body.bytes) }).json()
}

// Sends a write with an Idempotency-Key, and returns its status.
pub fn send_with_key(client: web.Client, method: Str, path: Url, body: Str, key: Str) -> Int {
  request = web.Request {
    method,
    headers: [("idempotency-key", key)],
    body: :bytes("application/json", body.bytes),
  }

  :response(response) = client.send(path, request) else panic("the server didn't respond")
  response.status
}

// Returns the new run's id.
pub fn plan(supervisor: web.Client, route: Str, kind: Str? = none) -> Text {
  send(supervisor, "POST", "/runs", run_of(route, kind)).at("id").text()
}
