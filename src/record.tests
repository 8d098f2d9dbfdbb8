import ./survey { Item }
import ./tree { Entry }

fn survey_of(entries: [(Str, Entry)], version: Str) -> Survey {
  Survey { items: Map.of(entries, ((path, entry)) => (copy path, Item { entry, version })) }
}

fn record_of(paths: [Str]) -> Record {
  Record { store: "", paths: Map.of(paths, path => (copy path, Synced { digest: "old" })) }
}

test "only what both sides agree on is recorded" {
  var record = record_of(["sent", "failed", "gone", "half gone"])
  record.update(
    survey_of(
      [("sent", :file("new")), ("failed", :file("new")), ("unsent", :file("new"))],
      "stamp",
    ),
    survey_of(
      [("sent", :file("new")), ("failed", :file("old")), ("half gone", :file("old"))],
      "etag",
    ),
  )

  expect record.tree()
    == Map.of_pairs([("sent", :file("new")), ("failed", :file("old")), ("half gone", :file("old"))])
  expect record.digest_by_stamp("sent", "stamp") == "new"
    and record.digest_by_etag("sent", "etag") == "new"
  expect record.digest_by_stamp("failed", "stamp") is none
    and record.digest_by_etag("sent", "x") is none
}

test "what's in a folder that couldn't be read stays recorded" {
  var record = record_of(["d/a"])
  record.update(survey_of([("d", :skipped)], ""), Survey {})
  expect record == record_of(["d/a"])
}
