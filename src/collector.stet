// Sends batches to the collector over HTTP.
import backoff
import json { Json }
import settings
import tasks
import uuid
import web
import ./batching { Batch }
import ./folding { Run }

pub const timeout = 15s

pub type Collector { api: web.Client, pub readonly source_names: List<Text> }

pub data Record { source: Text, start: Size, end: Size, count: Size, continued: Bool, text: Text }
pub data Body is Json { entries: List<Record> }

pub fn Collector.new(url: Url, source_names: [Text]) -> Collector {
  auth = if settings.has("COLLECTOR_TOKEN") {
    web.bearer_from_env("COLLECTOR_TOKEN", url)
  } else {
    none
  }

  Collector { api: web.Client { site: web.site(url), auth, timeout }, source_names }
}

// Returns once the collector has confirmed the batch. Every attempt has the same key, so that the
// collector can tell a repeat.
pub fn Collector.deliver(self, batch: Batch, max_attempts: Int) {
  claim if succeeds { web.Client.request returned _ }

  // Each attempt sends the whole batch, and nothing else.
  claim before web.Client.request(_, _, sent) {
    any Collector.body_of(_, _) returned made {
      made.entries == records_of(@source_names, batch.by_source)
        and sent.body is :json(text)
        and text == json.encode(made)
    }
  }

  body = json.encode(@body_of(batch))
  key = "{uuid.v4(Random.bytes(16))}"
  request = web.Request { method: "POST", headers: [("idempotency-key", key)], body: :json(body) }
  var delays = backoff.Backoff.new(max_attempts, first_delay: 500ms, max_delay: 30s)
  loop {
    // A shutdown waits for the answer, or the next run would have to send this batch again.
    _ = tasks.uncanceled(forever, () => @api.request("/", request)) catch e {
      if tasks.is_canceled() or delays.retries_left == 0 { fail e }
      Log.line("logship: a batch wasn't confirmed, and will be sent again: {e}")
      if not delays.wait(at_least: e.wait()) { fail e }
      continue
    }

    return
  }
}

// One record for each run, in order, under the name of the source that it's listed for.
spec fn records_of(names: [Text], by_source: [List<Run>]) -> [Record] {
  runs = by_source.last() else return []
  source = by_source.size - 1
  records_of(names, by_source[..source])
    + runs.map(run => record_of(names.get(source) else "", run))
}

spec fn record_of(source: Text, run: Run) -> Record {
  entry = run.entry
  Record {
    source,
    start: entry.start.offset,
    end: entry.end,
    count: run.count,
    continued: entry.is_continued,
    text: entry.text,
  }
}

fn Collector.body_of(self, batch: Batch) -> Body {
  claim result.entries == records_of(@source_names, batch.by_source)

  var entries = List<Record>()
  for source, runs in batch.by_source {
    invariant entries == records_of(@source_names, batch.by_source[..source])

    for run in runs {
      entries.push(Record {
        source: @source_names[source],
        start: run.entry.start.offset,
        end: run.entry.end,
        count: run.count,
        continued: run.entry.is_continued,
        text: run.entry.text,
      })
    }
  }

  Body { entries }
}
