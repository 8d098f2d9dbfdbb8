// A WebDAV store in memory, for the tests that run the real main.
import codec
import sha256
import server/scenarios { FakeResponse, PeerRequest, Peers }
import ./listings
import ./plain_paths { is_at_or_below }

pub data StoredFile { bytes: List<u8>, etag: Text }

// A folder that's added or deleted has a slash after its path.
pub type Change = added(Text) | replaced(Text) | deleted(Text) | moved(from: Text, to: Text)

pub shared data FakeStore {
  files: Map<Text, StoredFile> = Map(),
  folders: Set<Text> = Set.of([""]),
  writes: Int = 0,
  // Each request that was made, such as "PUT d/a".
  requests: List<Text> = [],
  // The path of each file that was sent.
  downloads: List<Text> = [],
  // What the requests changed.
  changes: List<Change> = [],
  // Each version that a path has had.
  history: List<(Text, StoredFile)> = [],
  // Ways in which real stores differ.
  has_hash_etags: Bool = true,
  counts_each_path: Bool = false,
  gives_etag_for_put: Bool = true,
  keeps_etag_on_move: Bool = true,
  ignores_case: Bool = false,
  delay_ms: Int = 0,
  // Another computer writes this path and text just before the first request that starts so.
  intrusion: (Text, Text, Text)? = none,
  // Another computer writes "theirs" to this path, this many requests after a file arrives there.
  late_edit: (Text, Int)? = none,
  // Requests that get this status in place of an answer.
  refusals: Map<Text, Int> = Map(),
  // The same for MOVE requests, by their number from 1.
  refused_moves: Map<Int, Int> = Map(),
  // From this request on, the store answers with 503.
  outage_from: Text? = none,
  // The store carries this request out, and goes down before it answers.
  outage_after: Text? = none,
  // After this many requests of this method, the rest are held up, and never carried out.
  stall_after: (Int, Text)? = none,
}

pub FakeStore is Peers {
  fn respond(edit self, request: PeerRequest) -> FakeResponse {
    expect request.route[1] == "dav"
    method = request.route[0]
    path = @spelling(request.route[2..].join("/"))
    summary = "{method} {path}"
    @requests.push(summary)
    if @outage_from is some(first) and @requests.has(first) { return status(503) }
    if @refusals.get(summary) is some(code) { return status(code) }
    if method == "MOVE" and @refused_moves.get(@count(method)) is some(code) { return status(code) }
    if @stall_after is some((allowed, stalled)) and method == stalled and @count(method) > allowed {
      return FakeResponse { status: 503, delay_ms: 20_000 }
    }

    if @intrusion is some((before, target, text)) and summary.starts_with(before) {
      @put(copy target, copy text)
      @intrusion = none
    }

    response = @carry_out(method, path, request)
    if copy @late_edit is some((target, delay)) and @files.has(target) {
      if delay == 0 { @put(target, "theirs") }
      @late_edit = if delay == 0 { none } else { (target, delay - 1) }
    }

    if @outage_after != summary { return FakeResponse { ..response, delay_ms: @delay_ms } }
    @outage_from = summary
    status(0)
  }
}

pub fn FakeStore.count(self, method: Str) -> Size {
  @requests.count(request => request.starts_with("{method} "))
}

// Ends any outage or stall, and forgets the requests so far.
pub fn FakeStore.recover(edit self) {
  (@outage_from, @outage_after, @stall_after, @requests) = (none, none, none, [])
}

fn FakeStore.carry_out(edit self, method: Str, path: Str, request: PeerRequest) -> FakeResponse {
  etag = @files.get(path).map(file => copy file.etag)
  exists = etag is not none or @folders.has(path)
  if not exists and method is not "PUT" | "MKCOL" { return status(404) }
  if request.header("if-match") is some(wanted) and etag != wanted { return status(412) }
  if request.header("if-none-match") == "*" and exists { return status(412) }

  match method {
    "PROPFIND" => @list(path, request.header("depth") == "1")
    "GET" | "HEAD" => {
      file = @files.get(path) else return status(405)
      if method == "GET" { @downloads.push(path) }
      FakeResponse { headers: [("etag", file.etag)], binary_body: file.bytes }
    }
    "PUT" => {
      if @folders.has(path) or not @folders.has(parent(path)) { return status(409) }
      @changes.push(if exists { :replaced(path) } else { :added(path) })
      @put(path, request.binary_body else request.body.bytes)
      headers: List<(Text, Text)> = if @gives_etag_for_put {
        [("etag", @files[path].etag)]
      } else {
        []
      }

      FakeResponse { status: 201, headers }
    }
    "MKCOL" => {
      if exists { return status(405) }
      if not @folders.has(parent(path)) { return status(409) }
      @changes.push(:added("{path}/"))
      @folders.add(path)
      status(201)
    }
    "DELETE" => {
      @changes.push(:deleted(if @folders.has(path) { "{path}/" } else { copy path }))
      @remove(path)
      status(204)
    }
    "MOVE" => @answer_move(path, request)
    else => status(405)
  }
}

fn status(code: Int) -> FakeResponse { FakeResponse { status: code, body: "" } }

fn parent(path: Str) -> Str { path[..path.find_last('/') else 0] }

fn FakeStore.spelling(self, path: Str) -> Text {
  if not @ignores_case { return path }
  (@files.keys() + @folders.keys()).first_where(known => known.equals_no_case_ascii(path)) else path
}

fn FakeStore.new_etag(edit self, path: Str) -> Text {
  if @counts_each_path {
    return "\"{1 + @history.count(version => version.0 == path)}\""
  }

  @writes += 1
  if @has_hash_etags { "\"{codec.hex(sha256.sha256("{@writes}"))}\"" } else { "\"{@writes}\"" }
}

// Makes the folders above it too.
pub fn FakeStore.put(edit self, path: Str, bytes: [u8]) {
  var folder = parent(path)
  while @folders.add(folder) { folder = parent(folder) }
  etag = @new_etag(path)
  @keep(path, StoredFile { bytes, etag })
}

fn FakeStore.keep(edit self, path: Str, file: StoredFile) {
  @files[path] = file
  @history.push((path, file))
}

pub fn FakeStore.remove(edit self, path: Str) {
  @files.retain((other, _) => not is_at_or_below(other, path))
  @folders.retain(other => not is_at_or_below(other, path))
}

pub fn FakeStore.move(edit self, from: Str, to: Str) {
  for path in @folders.keys().filter(other => is_at_or_below(other, from)) {
    @folders.swap_remove(path)
    @folders.add("{to}{path[from.size..]}")
  }

  for path in @files.keys().filter(other => is_at_or_below(other, from)) {
    var file = @files.swap_remove(path) else panic("it was just listed")
    moved = "{to}{path[from.size..]}"
    if not @keeps_etag_on_move { file.etag = @new_etag(moved) }
    @keep(moved, file)
  }
}

fn FakeStore.answer_move(edit self, from: Str, request: PeerRequest) -> FakeResponse {
  expect request.header("overwrite") == "F"
  (_, some(escaped)) =
    (request.header("destination") else "").cut_text("/dav/") else return status(400)
  expect escaped.ends_with("/") == @folders.has(from)
  to = @spelling(escaped.trim_suffix("/").percent_decode() else return status(400))
  if @files.has(to) or @folders.has(to) { return status(412) }
  if not @folders.has(parent(to)) { return status(409) }
  @changes.push(:moved(from, to))
  @move(from, to)
  status(201)
}

fn FakeStore.list(self, folder: Str, has_members: Bool) -> FakeResponse {
  var entries = List<Text>()
  for path in (@folders.keys() + @files.keys()).sorted() {
    if path != folder and not (has_members and parent(path) == folder) { continue }
    properties = if @files.get(path) is some(file) {
      listings.file_properties(file.etag, file.bytes.size)
    } else {
      listings.folder_properties
    }

    href = path.split('/').map(name => name.percent_encode()).join("/")
    entries.push(listings.entry("/dav/{href}", properties))
  }

  FakeResponse { status: 207, body: listings.listing(entries) }
}
