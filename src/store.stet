// The remote file store, which speaks WebDAV. Every change is conditional on what this run saw, so
// one that meets another computer's change, or arrives late, is refused.
import codec
import system
import web
import ./multistatus { Member }
import ./naming
import ./tree

// `url` ends in a slash, and `href` is its path.
pub type Store { api: web.Client, pub readonly url: Text, href: Text }

// One version of a file, as it was listed.
pub data File { path: Text, etag: Text, size: Int }

pub type Failure =
  | missing
  | changed
  | refused(u16)
  | bad_name
  | bad_reply(Text)
  | no_answer(Text)
  | left_at(Text)

pub fn Failure.message(self) -> Text {
  match self {
    :missing => "it isn't in the store"
    :changed => "it changed in the store during the run"
    :refused(status) => "the store answered with status {status}"
    :bad_name => "its name can't be put in a URL"
    :bad_reply(why) => "the store's reply can't be used: {why}"
    :no_answer(why) => "the store didn't answer: {why}"
    :left_at(path) => "it was left in the store as {path}"
  }
}

// Whether a change that failed in this way surely wasn't made.
pub fn Failure.is_refusal(self) -> Bool {
  self is :missing | :changed | :bad_name | :refused(400..=499)
}

// How many calls a run has under way at once.
pub const max_calls = 8

pub fn at(url: Url, take auth: web.Auth?) -> Store {
  folder: Url = if url.ends_with("/") { url } else { "{url}/" }
  parts = Url.raw_parts(folder) else panic("a Url has parts")
  retry = web.Retry { max_attempts: 3 }
  Store {
    api: web.Client { site: web.site(folder), auth, timeout: 60s, retry },
    url: Str(folder),
    href: parts.path,
  }
}

pub fn Store.list(self, folder: Str) -> List<Member> {
  reply = @describe(folder, depth: "1")
  multistatus.members(reply, @href + escaped(folder)) catch e { fail Failure.bad_reply(e.why) }
}

// Tells an outage from trouble with one file, such as a store that hangs up on a large upload.
pub fn Store.is_down(self, failure: Failure) -> Bool {
  if failure is not :no_answer(_) | :refused(401 | 500..=599) { return false }
  _ = @describe("", depth: "0") catch _ { return true }
  false
}

fn Store.describe(self, folder: Str, depth: Str) -> List<u8> {
  request = web.Request {
    method: "PROPFIND",
    headers: [("depth", depth)],
    body: :bytes("application/xml", multistatus.request_body),
    effect: :reads,
  }

  var reply = List<u8>()
  @read(folder_url(folder), request, 207, piece => reply.extend(piece))
  reply
}

// Passes the bytes of the version `etag` to `add`, a piece at a time.
pub fn Store.download<E>(self, path: Str, etag: Str, add: fn([u8]) fails E) fails E | Failure {
  @read(file_url(path), web.Request { headers: [("if-match", etag)] }, 200, add)
}

// Reading in pieces lets a reply be of any size, without trusting the length that it announces.
fn Store.read<E>(self, url: Url, request: web.Request, status: u16, add: fn([u8]) fails E)
    fails E | Failure {
  unlimited = web.Request { ..request, max_body: system.no_limit }
  var call = @api.open(url, unlimited) catch outcome { fail failure_of(outcome) }
  if call.response.status != status { fail Failure.refused(call.response.status) }

  var piece = List<u8>()
  while (call.next(edit piece) catch outcome { fail failure_of(outcome) }) { add(piece) }
}

// Writes a file over the version `replacing`, or where there's none. Returns the new ETag, if the
// store gives it. If `source` fails, the store never gets a whole request.
pub fn Store.upload<E>(
  self,
  path: Str,
  replacing: Str?,
  size: Int,
  source: fn(edit Size) -> List<u8>? fails E,
) -> Text? fails E | Failure {
  condition: (Str, Str) = if replacing is some(etag) {
    ("if-match", etag)
  } else {
    ("if-none-match", "*")
  }

  request = web.Request {
    method: "PUT",
    headers: [condition, ("content-type", "application/octet-stream")],
  }

  outcome = @api.upload(file_url(path), request, size, source: (edit offset) => source(edit offset))
  multistatus.strong_etag(try require_status(outcome, [200, 201, 204]).header("etag"))
}

pub fn Store.delete(self, path: Str, etag: Str) {
  @send_delete(file_url(path), [("if-match", etag)])
}

fn Store.send_delete(self, url: Url, headers: [(Str, Str)]) {
  _ = require_status(@api.send(url, web.Request { method: "DELETE", headers }), [200, 204, 404])
}

// Renames the version `etag` of a file. It may have another ETag afterwards.
pub fn Store.rename_file(self, from: Str, to: Str, etag: Str) { @rename(from, to, :file(etag)) }

// Returns none if there's no such file. A store that won't tell by HEAD still has to in a listing.
pub fn Store.current_etag(self, path: Str) -> Text? {
  @head_etag(path)
    else @list(tree.parent(path)).first_where(member => member.name == tree.name(path))?.etag
}

// Returns none if the store doesn't tell.
pub fn Store.head_etag(self, path: Str) -> Text? {
  :response(response) = @api.send(file_url(path), web.Request { method: "HEAD" }) else return none
  if response.status == 200 { multistatus.strong_etag(try response.header("etag")) } else { none }
}

pub fn Store.rename_folder(self, from: Str, to: Str) { @rename(from, to, :folder) }

type Subject = file(etag: Text?) | folder

// It never replaces anything.
fn Store.rename(self, from: Str, to: Str, subject: Subject) {
  @send_move(from, to, subject) catch failure {
    if naming.key(from) != naming.key(to) or failure is not :changed | :refused(403) {
      fail failure
    }

    // A store that ignores case finds the new name taken by the old one, so go by way of a third.
    stopover = naming.stopover(from, random_mark())
    @send_move(from, stopover, subject)
    @leave_stopover(stopover, from, to, if subject is :folder { :folder } else { :file(none) })
  }
}

// Goes back to the old name if the new one can't be had, as when it really is taken.
fn Store.leave_stopover(self, stopover: Str, from: Str, to: Str, subject: Subject) {
  @send_move(stopover, to, subject) catch failure {
    @send_move(stopover, from, subject) catch _ {
      if failure.is_refusal() { fail Failure.left_at(stopover) }
    }

    fail failure
  }
}

// Some servers insist that a folder's address ends in a slash.
fn Store.send_move(self, from: Str, to: Str, subject: Subject) {
  (source, target) = if subject is :folder {
    (folder_url(from), folder_url(to))
  } else {
    (file_url(from), file_url(to))
  }

  destination = @url + Str(target).trim_prefix("/")
  var headers: List<(Str, Str)> = [("destination", destination), ("overwrite", "F")]
  if subject is :file(some(etag)) { headers.push(("if-match", etag)) }
  _ = require_status(@api.send(source, web.Request { method: "MOVE", headers }), [201, 204])
}

// A 405 means that the name is taken, most likely by the same folder from another computer.
pub fn Store.make_folder(self, path: Str) {
  outcome = @api.send(folder_url(path), web.Request { method: "MKCOL", effect: :repeatable })
  if require_status(outcome, [201, 405]).status == 405 { _ = @list(path) }
}

// WebDAV deletes a folder with all that's in it, and another computer may add a file at any moment.
// So the folder is first given a name that nobody else writes to, and only deleted if it's still
// empty there.
pub fn Store.remove_empty_folder(self, path: Str) {
  members = @list(path) catch :missing { return }
  if not members.is_empty() { fail Failure.changed }

  aside = naming.labeled(path, "{naming.removal_label} {random_mark()}")
  @send_move(path, aside, :folder)
  if not @list(aside).is_empty() {
    @send_move(aside, path, :folder)
    fail Failure.changed
  }

  @send_delete(folder_url(aside), [])
}

fn random_mark() -> Text { codec.hex(Random.bytes(4)) }

fn escaped(path: Str) -> Text { path.split('/').map(name => name.percent_encode()).join("/") }

fn file_url(path: Str) -> Url { web.object_path("/", path) else fail Failure.bad_name }

fn folder_url(path: Str) -> Url {
  if path.is_empty() { "/" } else { "{file_url(path)}/" }
}

fn require_status(outcome: web.SendResult, accepted: [u16]) -> web.Response {
  if outcome is :response(response) and accepted.has(response.status) { return response }
  fail failure_of(outcome)
}

fn failure_of(outcome: web.SendResult) -> Failure {
  :response(response) = outcome else return :no_answer(outcome.describe())
  match response.status {
    404 => :missing
    412 => :changed
    else => :refused(response.status)
  }
}
