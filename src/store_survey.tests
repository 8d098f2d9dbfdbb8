import codec
import io
import sha256
import system { FakeDisk }
import web
import ./listings
import ./record { Synced }

with Fs, Disk, FileInfo, FileControl = FakeDisk.new()

const hash_like = "\"0123456789abcdef0123456789abcdef\""

// `recorded` has the path and the ETag of files whose digest is recorded as "known".
fn surveyed(replies: [(Str, web.SendResult)], recorded: [(Str, Str)] = []) -> Survey {
  io.make_folders("top")
  folder = disk.open("top")
  folder.make_own_folders()
  paths = Map.of(recorded, ((path, etag)) => (copy path, Synced { digest: "known", etag }))
  by_url = Map.of(replies, ((path, reply)) => ("https://store.example{path}", copy reply))
  with Http = web.FakeHttp { by_url } {
    remote = store.at("https://store.example/", none)
    var room = Room()
    take_survey(
      remote,
      folder,
      edit room,
      Record { store: "", paths },
      remote.list(""),
      Rules {},
      Survey {},
    )
  }
}

test "a file is downloaded only if the record doesn't have its ETag" {
  found = surveyed(
    [
      ("/", listings.reply("/", [("a", "1"), ("d/", "")])),
      ("/d/", listings.reply("/d/", [("b", "2")])),
      ("/d/b", web.reply(200, "new")),
    ],
    recorded: [("a", `"1"`), ("d/b", `"1"`)],
  )

  new = codec.hex(sha256.sha256("new"))
  expect found.tree() == Map.of_pairs([("a", :file("known")), ("d", :folder), ("d/b", :file(new))])
}

test "what can't be listed or fetched whole is skipped, and isn't taken for deleted" {
  members: [(Str, Str)] = [
    ("d/", ""),
    ("gone", "1"),
    ("short", "2"),
    ("long", "3"),
    ("weak", "W/4"),
    ("%ff", "5"),
  ]
  found = surveyed([
    ("/", listings.reply("/", members)),
    ("/d/", web.reply(403)),
    ("/short", web.reply(200, "ab")),
    ("/long", web.reply(200, "abcd")),
  ])

  expect found.skipped_paths().size == 6 and found.skips.size == 6
  expect Fs.files.is_empty()
}

test "a store without its top folder isn't taken for empty" {
  expect surveyed([]) fails store.Failure.missing
}

test "only an ETag that can't be a coincidence shows a rename" {
  (etag, recorded, is_recognized): (Str, List<Str>, Bool) = each(
    (hash_like, ["old"], true),
    (hash_like, ["old", "other"], false),
    (`"3-5f2a"`, ["old"], false),
  )
  found = surveyed(
    [("/", listings.reply("/", [("new", etag)])), ("/new", web.reply(200, "abc"))],
    recorded.map(path => (path, etag)),
  )

  expect (found.items["new"].entry == :file("known")) == is_recognized
}
