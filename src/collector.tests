import error
import system { FakeLog }
import ./samples { run_at }

with Log = FakeLog.new()

fn deliver_sample(max_attempts: Int) {
  api = web.Client { site: web.site("https://collector.example/logs") }
  batch = Batch { by_source: [[], [run_at(3, "a\n b")]] }
  Collector { api, source_names: ["api", "db"] }.deliver(batch, max_attempts)
}

test "a batch is sent again, with the same key, until it's confirmed"
    with Http = web.FakeHttp { replies: [web.reply(503), web.reply(401), web.reply(204)] } {
  deliver_sample(5)
  expect Http.sent.size == 3
  expect Http.sent[0].header("idempotency-key") is some(key)
    and Http.sent[2].header("idempotency-key") == key
  expect Http.sent[2].body.utf8_lossy()
    == `{"entries":[{"source":"db","start":3,"end":7,"count":1,"continued":false,"text":"a\n b"}]}`
}

test "neither an error nor a redirect is a confirmation"
    with Http = web.FakeHttp { replies: [web.reply(400), web.reply(302), web.reply(200)] } {
  expect deliver_sample(2) fails error.Error { .. }
  expect Http.sent.size == 2
}
