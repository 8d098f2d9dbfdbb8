import ./listings { entry, file_properties, folder_properties, listing }

fn members_beside_itself(entries: [Text]) -> List<Member> {
  members(
    listing([entry("/dav/my%20files/", folder_properties), entries.join("")]),
    "/dav/my%20files/",
  )
}

test "a listing gives each name, whether its address is a path or a URL" {
  found = members_beside_itself([
    entry("/dav/my%20files/caf%C3%A9%20&amp;+.txt", file_properties("&quot;v1&quot;")),
    entry("https://store.example/DAV/my files/docs/", folder_properties),
  ])

  expect found == [
    Member { name: "café &+.txt", kind: :file, etag: "\"v1\"", size: 3 },
    Member { name: "docs", kind: :folder },
  ]
}

test "a listing in Apache's style, with several prefixes and a group of missing properties" {
  reply = """
    <?xml version="1.0" encoding="utf-8"?>
    <D:multistatus xmlns:D="DAV:">
    <D:response xmlns:lp1="DAV:"><D:href>/</D:href>
    <D:propstat><D:prop><lp1:resourcetype><D:collection/></lp1:resourcetype></D:prop>
    <D:status>HTTP/1.1 200 OK</D:status></D:propstat>
    <D:propstat><D:prop><D:getcontentlength/></D:prop>
    <D:status>HTTP/1.1 404 Not Found</D:status></D:propstat></D:response>
    <D:response xmlns:lp1="DAV:"><D:href>/a</D:href>
    <D:propstat><D:prop><lp1:resourcetype/><lp1:getetag>"0-5f"</lp1:getetag>
    <lp1:getcontentlength>0</lp1:getcontentlength></D:prop>
    <D:status>HTTP/1.1 200 OK</D:status></D:propstat></D:response>
    </D:multistatus>
    """
  expect members(reply, "/") == [Member { name: "a", kind: :file, etag: "\"0-5f\"", size: 0 }]
}

test "a listing with no prefixes, the status first, and slashes that are doubled or left out" {
  reply = """
    <multistatus xmlns="DAV:">
    <response><href>/dav//</href><propstat><status>HTTP/1.1 200 OK</status>
    <prop><resourcetype><collection/></resourcetype></prop></propstat></response>
    <response><href>/dav//d</href><propstat><status>HTTP/1.1 200 OK</status>
    <prop><resourcetype><collection/></resourcetype><getetag></getetag></prop></propstat></response>
    <response><href>/dav/a</href><propstat><status>HTTP/1.1 200 OK</status>
    <prop><resourcetype></resourcetype><getetag>1</getetag><getcontentlength>3</getcontentlength>
    </prop></propstat></response>
    </multistatus>
    """
  expect members(reply, "/dav/") == [
    Member { name: "d", kind: :folder },
    Member { name: "a", kind: :file, etag: `"1"`, size: 3 },
  ]
}

test "an entry that the store won't describe is still listed" {
  expect members_beside_itself([entry("/dav/my%20files/a", file_properties("x"), status: 403)])
    == [Member { name: "a", kind: :unknown }]
}

expect strong_etag("v1") == "\"v1\"" and strong_etag("W/\"v1\"") is none and strong_etag("") is none

test "a name that could lead out of the folder spoils the listing" {
  name = each("..", "%2e%2e", ".", "..%2Fa", "a%2Fb", "a%00", "a/b", "../other/a", "%zz")
  expect members_beside_itself([
    entry("/dav/my%20files/{name}", file_properties("x")),
  ]) fails Unreadable { .. }
}

test "a reply that isn't this folder's listing is never taken for an empty folder" {
  whole = listing([entry("/dav/", folder_properties), entry("/dav/a", file_properties("x"))])
  expect members(whole, "/dav/").size == 1
  expect members(whole[..each(0..whole.size)], "/dav/") fails Unreadable { .. }
  expect members(whole, "/other/") fails Unreadable { .. }
  expect members(listing([]), "/dav/") fails Unreadable { .. }
  expect members(listing([entry("/dav", file_properties("x"))]), "/dav/") fails Unreadable { .. }
  expect members("<html>Please sign in</html>", "/dav/") fails Unreadable { .. }
}
