import streams
import web
import ./listings

fn example() -> Store { at("https://store.example/dav/", none) }

fn requests(http: web.FakeHttp) -> List<Text> {
  http.sent.map(request => "{request.method} {request.url}")
}

fn upload_text(path: Str, replacing: Str?, text: Str) -> Text? {
  example()
    .upload(path, replacing, text.size, (edit offset) => streams.next_from(text, edit offset))
}

test "an upload names the version that it replaces, or says that there's none" {
  var http = web.FakeHttp { replies: [web.reply(201, headers: [("etag", `"1"`)]), web.reply(412)] }
  with Http = edit http {
    expect upload_text("d/a #1?", none, "one") == `"1"`
    expect upload_text("a", `"1"`, "two") fails Failure.changed
  }

  expect requests(http)[0] == "PUT https://store.example/dav/d/a%20%231%3F"
  expect http.sent[0].header("if-none-match") == "*" and http.sent[1].header("if-match") == `"1"`
}

test "a download, a deletion and a rename each name their version" {
  var http = web.FakeHttp { replies: [web.reply(200, "one"), web.reply(204), web.reply(201)] }

  var received = List<u8>()
  with Http = edit http {
    example().download("a", `"1"`, piece => received.extend(piece))
    example().delete("a", `"1"`)
    example().rename_file("a", "d/b c", `"1"`)
  }

  expect received == "one".bytes
    and http.sent[..3].all(request => request.header("if-match") == `"1"`)
  expect http.sent[2].header("destination") == "https://store.example/dav/d/b%20c"
  expect http.sent[2].header("overwrite") == "F"
}

test "a rename that can go neither on nor back isn't taken for one that changed nothing" {
  with Http = web.FakeHttp {
    replies: [web.reply(412), web.reply(201), web.reply(423), web.reply(423)],
  } {
    expect example().rename_folder("d", "D") fails Failure.left_at(_)
  }

  expect not Failure.left_at("d").is_refusal()
}

test "a folder that has something in it isn't removed" {
  var http = web.FakeHttp { replies: [listings.reply("/dav/d/", [("new/", "")])] }
  with Http = edit http {
    expect example().remove_empty_folder("d") fails Failure.changed
  }

  expect requests(http) == ["PROPFIND https://store.example/dav/d/"]
}

test "the address may or may not end in a slash" {
  url: Url = if each(true, false) {
    "https://store.example/dav"
  } else {
    "https://store.example/dav/"
  }

  var http = web.FakeHttp { replies: [listings.reply("/dav/", [("d/", "")])] }
  with Http = edit http { expect at(url, none).list("").size == 1 }
  expect requests(http) == ["PROPFIND https://store.example/dav/"]
}
