import server/scenarios
import ./clients { claimed_job, finish_job, log_in, run_to_success, with_people, with_server }

with scenarios

test "only an operator gives out roles" {
  with_people((ann, will) => {
    operator = log_in("olga")
    for caller in [ann, will] {
      expect caller.put("/members/ann/role", `{"role":"operator"}`).status() == 403
    }

    expect operator.put("/members/nobody/role", `{"role":"worker"}`).status() == 404
    expect operator.put("/members/ann/role", `{"role":"king"}`).status() == 400
    expect operator.put("/members/ann/role", `{"role":"operator"}`).status() == 204
    expect ann.put("/members/will/role", `{"role":"owner"}`).status() == 204
    expect ann.put("/members/olga/role", `{"role":"owner"}`).status() == 403
  })
}

test "an operator reviews how the estimates of successful jobs turned out" {
  with_people((ann, will) => {
    operator = log_in("olga")
    for step in [10s, 10s, 60s] { run_to_success(ann, will, step) }
    failed = claimed_job(ann, will)
    _ = finish_job(will, failed, "failed")

    // The reviews outlast the owner's account.
    expect ann.call("DELETE", "/me", `{"password":"ann password"}`).status() == 204
    expect scenarios.becomes_true(1m, () => scenarios.stored_rows("jobs").is_empty())

    // The first run had no estimate until it had a pace, and the third was far slower than the
    // rest.
    summary = operator.get("/accuracy/export")
    expect summary.int_at("runs") == 3 and summary.int_at("overall.estimates") == 29
    expect summary.int_at("by_progress.0.score.in_range") == 1
    expect summary.int_at("by_progress.0.score.finished_late") == 1
    expect summary.int_at("by_progress.9.score.in_range") == 3

    newest = operator.get("/accuracy/export/runs?limit=1")
    expect newest.text_at("runs.0.estimates.0.finished") == "late"
    expect newest.json_at("runs.0.estimates.0.error_seconds").to_float()?.round() == 500.0
    expect operator.get("/accuracy/export/runs?from={newest.text_at("next")}").int_at("runs.size")
      == 2

    for path in ["/accuracy", "/accuracy/export", "/accuracy/export/runs"] {
      expect will.get(path).status() == 403
    }
  })
}

test "the kinds that have succeeded are listed a page at a time" {
  with_server(() => {
    operator = log_in("olga")
    for kind in ["b", "a", "ab", "a"] {
      id = claimed_job(operator, operator, kind)
      _ = finish_job(operator, id)
    }

    expect operator.get("/accuracy?limit=2").body
      == `{"kinds":[{"kind":"a","runs":2},{"kind":"ab","runs":1}],"next":"b"}`
    expect operator.get("/accuracy?from=b").body == `{"kinds":[{"kind":"b","runs":1}],"next":null}`
    unknown = operator.get("/accuracy/c")
    expect unknown.int_at("runs") == 0 and unknown.json_at("overall.median_error_seconds") == "null"
  })
}

test "with a size, the accuracy routes cover only that band of that kind" {
  with_server(() => {
    olga = log_in("olga")
    jobs: List<(Text, Int?)> = [
      ("a", 999),
      ("a", 1_000),
      ("a", none),
      ("b", 5_000),
      ("a", 9_999),
      ("a", 10_000),
    ]
    for (kind, size) in jobs {
      id = claimed_job(olga, olga, kind, size)
      _ = finish_job(olga, id)
    }

    for (query, runs) in [
      ("", 5),
      ("?size=", 5),
      ("?size=7000", 2),
      ("?size=100", 1),
      ("?size=10", 0),
    ] {
      expect olga.get("/accuracy/a{query}").int_at("runs") == runs
      expect olga.get("/accuracy/a/runs{query}").int_at("runs.size") == runs
    }

    first = olga.get("/accuracy/a/runs?size=7000&limit=1")
    second = olga.get("/accuracy/a/runs?size=7000&limit=1&from={first.text_at("next")}")
    expect first.int_at("runs.0.size") == 9_999 and second.int_at("runs.0.size") == 1_000
    expect second.json_at("next") == "null"

    for size in ["0", "-1", "1.5", "big", "1000000000000"] {
      expect olga.get("/accuracy/a?size={size}").status() == 400
      expect olga.get("/accuracy/a/runs?size={size}").status() == 400
    }
  })
}
