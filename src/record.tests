import ./change { Effect }
import ./survey { Detail, Item, Stored }
import ./tree { Entry }

fn survey_of(entries: [(Str, Entry)], detail: Detail = :nothing) -> Survey {
  Survey { items: Map.of(entries, ((path, entry)) => (copy path, Item { entry, detail })) }
}

fn record_of(paths: [Str]) -> Record {
  Record { store: "", paths: Map.of(paths, path => (copy path, Synced { digest: "old" })) }
}

test "only what both sides agree on is recorded" {
  var record = record_of(["sent", "failed", "gone", "half gone"])
  record.update(
    survey_of(
      [("sent", :file("new")), ("failed", :file("new")), ("unsent", :file("new"))],
      :stamp("stamp"),
    ),
    survey_of(
      [("sent", :file("new")), ("failed", :file("old")), ("half gone", :file("old"))],
      :stored(Stored { etag: :current("etag") }),
    ),
  )

  expect record.tree()
    == Map.of_pairs([("sent", :file("new")), ("failed", :file("old")), ("half gone", :file("old"))])
  expect record.digest_by_stamp("sent", "stamp") == "new"
    and record.digest_by_etag("sent", "etag") == "new"
  expect record.digest_by_stamp("failed", "stamp") is none
    and record.digest_by_etag("sent", "x") is none
}

test "what's in a folder that couldn't be read stays recorded" {
  var record = record_of(["d/a"])
  record.update(survey_of([("d", :skipped)]), Survey {})
  expect record == record_of(["d/a"])
}

test "a second spelling of a name isn't recorded, and nor is what's in it" {
  var record = record_of(["a"])
  agreed: List<(Str, Entry)> = [("A", :folder), ("A/x", :file("new")), ("b", :file("new"))]
  with_twin = survey_of(agreed + [("a", :file("old"))])
  (local, remote) = each((with_twin, survey_of(agreed)), (survey_of(agreed), with_twin))
  record.update(local, remote)
  expect record.paths.keys().sorted() == ["a", "b"]
}

// ## Changes that were under way

fn begun(record: Record, path: Str, before: Entry?, effect: Effect) -> Record {
  var changing = copy record
  changing.note(:begun(Change { side: :remote, path, before, effect }))
  changing
}

// Lists what's recorded, as in "a=old d/", once the store has been seen to hold `now`.
fn settled(take record: Record, now: [(Str, Entry)]) -> Text {
  record.settle(Survey {}, survey_of(now))
  expect record.under_way.is_empty()
  words = record.paths.map((path, synced) => {
    if synced.digest is some(digest) { "{path}={digest}" } else { "{path}/" }
  })

  words.sorted().join(" ")
}

test "a change is settled by what's on the side that it was to change" {
  upload = begun(record_of(["a"]), "a", some(:file("old")), :put(:file("new")))
  expect settled(upload, [("a", :file("new"))]) == "a=new"
  expect settled(upload, [("a", :file("old"))]) == "a=old"
  expect settled(upload, [("a", each(:file("other"), :folder))]) == "" and settled(upload, []) == ""

  deletion = begun(record_of(["a"]), "a", some(:file("old")), :remove)
  expect settled(deletion, []) == "" and settled(deletion, [("a", :file("other"))]) == ""
  expect settled(deletion, [("a", :file("old"))]) == "a=old"

  addition = begun(record_of([]), "a", none, :put(:file("new")))
  expect settled(addition, [("a", :file("new"))]) == "a=new" and settled(addition, []) == ""
}

test "a move is settled by both of its paths, and an edit that went along isn't taken for synced" {
  edited = Entry.file("edited")
  move = begun(record_of(["a"]), "a", edited, :move("b", is_agreed: false))
  expect settled(move, [("b", edited)]) == "b=old"
  expect settled(move, [("a", edited)]) == "a=old"
  expect settled(move, [("a", edited), ("b", edited)]) == ""
  expect settled(move, [(each("a", "b"), :file("other"))]) == "" and settled(move, []) == ""

  first = begun(record_of([]), "A", some(:file("new")), :move("a", is_agreed: true))
  expect settled(first, [("a", :file("new"))]) == "a=new"
}

test "a folder's move takes its files along, or leaves them unrecorded if it's in doubt" {
  move = begun(record_of(["d/a", "e"]), "d", some(:folder), :move("D", is_agreed: true))
  expect settled(move, [("D", :folder)]) == "D/ D/a=old e=old"
  expect settled(move, [("d", :folder), ("D", :folder)]) == "e=old"
}

test "a change stays under way while its path can't be read" {
  var record = begun(record_of(["d/a"]), "d/a", some(:file("old")), :put(:file("new")))
  record.settle(Survey {}, survey_of([(each("d", "d/a"), :skipped)]))
  expect settled(record, [("d/a", :file("new"))]) == "d/a=new"

  // If its folder is renamed meanwhile, the old version doesn't stay on record.
  record = begun(record, "d", some(:folder), :move("D", is_agreed: true))
  record.note(:made("d", none))
  expect settled(record, [("D/a", :file("new"))]) == "D/"
}

test "a path stays forgotten until it's synced, or gone from both sides" {
  var record = begun(record_of(["d/A"]), "d/A", some(:file("old")), :remove)
  other = survey_of([("d/A", :file("other"))])
  record.settle(Survey {}, other)
  record.update(Survey {}, other)
  record.update(Survey {}, survey_of([("D", :skipped)]))
  expect record.forgotten.keys() == ["d/a"]

  agreed = each(other, Survey {})
  record.update(agreed, agreed)
  expect record.forgotten.is_empty()
}
