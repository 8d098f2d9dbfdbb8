// Builds a store's answer to PROPFIND, for the tests and the fake store.
import web

pub const folder_properties = "<d:resourcetype><d:collection/></d:resourcetype>"

pub fn file_properties(etag: Str, size: Int = 3) -> Text {
  "<d:resourcetype/><d:getetag>{etag}</d:getetag><d:getcontentlength>{size}</d:getcontentlength>"
}

pub fn entry(href: Str, properties: Str, status: Int = 200) -> Text {
  "<d:response><d:href>{href}</d:href><d:propstat><d:prop>{properties}</d:prop>"
    + "<d:status>HTTP/1.1 {status} OK</d:status></d:propstat></d:response>"
}

pub fn listing(entries: [Text]) -> Text {
  "<d:multistatus xmlns:d=\"DAV:\">{entries.join("\n")}</d:multistatus>"
}

// The whole reply for the folder at `href`. Each member is a name and an ETag. A folder's name ends
// in a slash, and every file has 3 bytes.
pub fn reply(href: Str, members: [(Str, Str)]) -> web.SendResult {
  entries = members.map(((name, etag)) => {
    entry(href + name, if name.ends_with("/") { folder_properties } else { file_properties(etag) })
  })

  web.reply(207, listing([entry(href, folder_properties)] + entries))
}
