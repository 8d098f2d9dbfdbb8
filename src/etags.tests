import web

test "an ETag only outlasts a rename if it has 32 or more hex digits, and the file keeps it" {
  (digits, is_long): (Text, Bool) = each(
    ("1", false),
    ("f".repeat(31), false),
    ("f".repeat(32), true),
    ("F".repeat(64), true),
    ("f".repeat(32) + "-2", false),
  )
  etag = "\"{digits}\""
  current = each(etag, "\"{"0".repeat(32)}\"")
  with Http = web.FakeHttp {
    replies: [web.reply(201), web.reply(200, headers: [("etag", current)])],
  } {
    remote = store.at("https://store.example/dav/", none)
    expect (rename_file(remote, "a", "b", etag) is not none) == (is_long and current == etag)
  }
}
