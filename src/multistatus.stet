// Reads WebDAV's reply to a PROPFIND of one folder (RFC 4918, section 9.1). A name that's missing
// from a listing counts as deleted, so a reply that's in any doubt is refused whole.
import system
import ./dav_xml { Element }
import ./naming

pub const request_body = `<?xml version="1.0" encoding="utf-8"?><propfind xmlns="DAV:"><prop><resourcetype/><getetag/><getcontentlength/></prop></propfind>`

// `etag` is none unless it's a strong one, which is the only kind that If-Match accepts.
pub data Member { name: Text, kind: Kind, etag: Text? = none, size: Int? = none }
pub type Kind = file | folder | unknown

pub data Unreadable { why: Text }

// Returns what's in the folder whose path on the server is `folder_href`.
pub fn members(reply: [u8], folder_href: Str) -> List<Member> {
  text = reply.utf8() else fail Unreadable { why: "it isn't UTF-8" }
  root = dav_xml.parse(text) catch e { fail Unreadable { why: "{e}" } }
  if root.name != "multistatus" { fail Unreadable { why: "it isn't a WebDAV listing" } }

  folder = segments(folder_href).map(name => naming.key(name))
  var found = List<Member>(), has_itself = false
  for response in root.all("response") {
    href = response.text_of("href") else fail Unreadable { why: "an entry has no address" }
    names = segments(href)
    is_inside = names.first_items(folder.size).map(name => naming.key(name)) == folder
    if not is_inside or names.size > folder.size + 1 {
      fail Unreadable { why: "{href} isn't in the folder that was listed" }
    }

    if names.size > folder.size {
      found.push(member(names[folder.size], response))
    } else {
      has_itself = member("", response).kind is :folder
    }
  }

  if not has_itself { fail Unreadable { why: "it doesn't describe a folder" } }
  found
}

// Returns the decoded names in an href, which is a path or a whole URL.
fn segments(href: Str) -> List<Text> {
  path = if href.starts_with("/") { href } else { after_host(href) }
  var names = List<Text>()
  for part in path.split('/') {
    if part.is_empty() { continue }
    bytes = part.bytes.percent_decode() else fail Unreadable { why: "{href} is badly escaped" }
    name = system.decode_file_name(bytes)
    if not is_one_name(name) { fail Unreadable { why: "{href} can't be a file's path" } }
    names.push(name)
  }

  names
}

fn after_host(url: Str) -> Str {
  (_, some(rest)) = url.cut_text("://") else fail Unreadable { why: "{url} isn't an address" }
  rest.cut('/').1 else ""
}

fn is_one_name(name: Str) -> Bool {
  name != "." and name != ".." and not name.has('/') and not name.has(0)
}

fn member(name: Str, response: Element) -> Member {
  var found = Member { name, kind: :unknown }
  for group in response.all("propstat") {
    if (group.text_of("status") else "").words().get(1) != "200" { continue }
    for properties in group.all("prop") {
      for resource_type in properties.all("resourcetype") {
        found.kind = if resource_type.all("collection").is_empty() { :file } else { :folder }
      }

      if properties.text_of("getetag") is some(etag) { found.etag = strong_etag(etag) }
      if properties.text_of("getcontentlength") is some(size) { found.size = size.to_int() }
    }
  }

  found
}

// Some servers leave the quotes out of a listing, but want them in If-Match.
pub fn strong_etag(etag: Str) -> Text? {
  if etag.is_empty() or etag.starts_with("W/") { return none }
  if etag.starts_with("\"") { etag } else { "\"{etag}\"" }
}
