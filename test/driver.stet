// What the scripts that run the built server share.
import exec
import json { Json }
import settings
import web

pub const page_count = 20_000

pub fn start() -> exec.Child {
  program = settings.program("PROGRAM") else panic("PROGRAM isn't set")
  options = exec.Start {
    output: :pipe,
    env: [
      exec.Variable { name: "INDEXER_TOKENS", value: "ann:the-token-of-an-indexer" },
      exec.Variable { name: "EDITOR_TOKENS", value: "eve:the-token-of-an-editor" },
    ],
    overrides: exec.any_environment(),
  }

  :started(server) = exec.start(program, options) else panic("the server didn't start")
  if Exec.stream(server, :output)?.next() is none { panic("the server didn't start") }
  server
}

pub fn kill_and_restart(edit server: exec.Child) {
  timed("restart after a kill", () => {
    _ = exec.stop(server, :kill, 0s)
    server = start()
  })
}

pub fn stop(take server: exec.Child) {
  if exec.stop(server, :term, 30s) is not :exited(0) { panic("the server didn't stop cleanly") }
}

// Panics unless the response has this status.
fn send(api: web.Client, method: Str, path: Url, status: Int, body: Str = "") -> web.Response {
  request = web.Request {
    method,
    body: :bytes("application/json", body),
    max_body: 200 << 20,
    timeout: 120s,
  }

  :response(response) = api.send(path, request) else panic("{method} {path} got no response")
  if response.status != status {
    panic("{method} {path} got {response.status}: {response.lossy_text().first_bytes(200)}")
  }

  response
}

pub fn call<T: Json + Owned>(
  api: web.Client,
  method: Str,
  path: Url,
  status: Int,
  body: Str = "",
) -> T {
  response = send(api, method, path, status, body)
  json.decode<T>(response.body)
}

pub fn delete(api: web.Client, id: Str, version: Int) {
  _ = send(api, "DELETE", "/headings/{id}?version={version}", 204)  // That has no body to read.
}

pub fn timed<E>(step: Str, run: fn() fails E) {
  began = Clock.monotonic()
  run()
  Console.print("{step}: {Clock.monotonic() - began}")
}

pub fn client() -> web.Client {
  url = settings.url("URL") else panic("URL isn't set")
  web.Client { site: web.site(url), auth: web.bearer_from_secret("the-token-of-an-editor", url) }
}

// Letters outside ASCII are the slowest to sort.
pub fn term(number: Int) -> Text { "Ệ".repeat(81) + number.zero_pad(7) }
