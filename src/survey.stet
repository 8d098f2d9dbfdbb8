// What a look at one side found.
import system
import ./ignore { Rules }
import ./naming
import ./pattern { Kind }
import ./tree { Digest, Entry, Tree }

// The folder, at the top of the synced one, that holds the record and downloads in progress.
pub const own_folder = ".foldersync"

// `ignored` says what's there, if it's skipped because a list ignores it.
pub data Item { entry: Entry, detail: Detail = :nothing, ignored: Kind? = none }

// What else is known of a file, which depends on its side.
pub type Detail =
  | nothing
  | stamp(Text)     // It's here, and can't be edited without changing this.
  | stored(Stored)  // It's in the store.

// `size` is what the store listed it with, and so what it would take to download.
pub data Stored { etag: Etag, size: Int = 0, download: DownloadState = :not_fetched }

pub type Etag =
  | current(Text)    // It stands for the file's bytes, at the path that the file has now.
  | inherited(Text)  // It stands for those bytes, but the file may have got another in a rename.
  | unknown

pub type DownloadState =
  | not_fetched
  | waiting(name: Text)  // It's in `own_folder`, ready to be put in place.
  | not_kept             // It was only read for its digest.
  | given_up             // It was waiting, but its room was needed.

pub fn Etag.of(given: Text?) -> Etag {
  if given is some(etag) { :current(etag) } else { :unknown }
}

pub fn Etag.value(self) -> Text? {
  if self is :current(etag) | :inherited(etag) { etag } else { none }
}

pub fn stored_file(digest: Digest, take file: Stored) -> Item {
  Item { entry: :file(digest), detail: :stored(file) }
}

pub fn Item.stamp(self) -> Text? {
  if @detail is :stamp(stamp) { stamp } else { none }
}

pub fn Item.etag(self) -> Text? {
  if @detail is :stored(file) { file.etag.value() } else { none }
}

pub fn Item.waiting_download(self) -> Text? {
  if @detail is :stored(Stored { download: :waiting(name), .. }) { name } else { none }
}

// `is_failure` is false for what's never synced, such as a link.
pub data Skip { path: Text, why: Text, is_failure: Bool }

pub data Survey { items: Map<Text, Item> = Map(), skips: List<Skip> = [] }

pub fn Survey.tree(self) -> Tree {
  claim every path: Text { result.get(path) == @entry(path) }

  Map.of_pairs(@items.map((path, item) => (copy path, copy item.entry)))
}

pub fn Survey.entry(self, path: Str) -> Entry? { @items.get(path)?.entry }

// Whether a path is at or below something that was skipped, so that nothing is known of it.
pub spec fn Survey.hides(self, path: Str) -> Bool {
  any top, item in @items { item.entry is :skipped and tree.is_at_or_below(path, top) }
}

// Whether there's a file at some spelling of a path, or something skipped that could hide one.
pub spec fn Survey.may_have_file(self, path: Str) -> Bool {
  any other, item in @items {
    (item.entry is :file(_) and naming.key(other) == naming.key(path))
      or (item.entry is :skipped and tree.is_at_or_below(naming.key(path), naming.key(other)))
  }
}

pub fn Survey.skipped_paths(self) -> Set<Text> {
  claim every path: Text { result.has(path) == (@entry(path) == some(:skipped)) }
  claim every top, item in @items {
    if item.entry is :skipped { result.has(top) }
  }

  Set.of(@items.filter((_, item) => item.entry is :skipped).keys())
}

// Leaves out the paths at which this side was seen to have no file, in any spelling.
pub fn Survey.possible_files(self, paths: Set<Text>) -> Set<Text> {
  claim every path: Text {
    result.has(path) == (paths.has(path) and @may_have_file(path))
  }

  (files, skipped) = (@file_keys(), @skipped_keys())
  var possible = Set<Text>()
  for path in paths {
    key = naming.key(path)
    is_possible = files.has(key) or tree.is_within(key, skipped)
    prove is_possible == @may_have_file(path)
    if is_possible { possible.add(path) }
  }

  possible
}

fn Survey.file_keys(self) -> Set<Text> {
  claim every key: Text {
    result.has(key)
      == any path, item in @items { item.entry is :file(_) and naming.key(path) == key }
  }

  Set.of(@items.filter_map((path, item) => {
    if item.entry is :file(_) { naming.key(path) } else { none }
  }))
}

pub fn Survey.skipped_keys(self) -> Set<Text> {
  claim every key: Text {
    result.has(key)
      == any path, item in @items { item.entry is :skipped and naming.key(path) == key }
  }

  Set.of(@skipped_paths().map(path => naming.key(path)))
}

pub fn Survey.give_up_downloads(edit self, is_gone: fn(Str) -> Bool) {
  for _, edit item in @items {
    :stored(file) = edit item.detail else continue
    if file.download is :waiting(name) and is_gone(name) { file.download = :given_up }
  }
}

pub fn Survey.skip(edit self, path: Str, why: Str, is_failure: Bool = true) {
  @items[path] = Item { entry: :skipped }
  @skips.push(Skip { path, why, is_failure })
}

pub fn Survey.ignore(edit self, path: Str, kind: Kind) {
  @items[path] = Item { entry: :skipped, ignored: kind }
}

// Sorted by path. Nothing in an ignored folder is listed.
pub fn Survey.ignored(self) -> List<(Text, Kind)> {
  @items
    .filter_map((path, item) => item.ignored.map(kind => (copy path, kind)))
    .sorted_by(found => found.0[..])
}

pub fn Survey.ignored_keys(self) -> Set<Text> {
  Set.of(@ignored().map(found => naming.key(found.0)))
}

// Skips each path that has one of the keys, unless it's ignored. That's a failure even for a link,
// so it takes the place of any earlier reason.
pub fn Survey.skip_keys(edit self, keys: Set<Text>, why: Str) {
  if keys.is_empty() { return }

  matching = @items.filter((path, item) => item.ignored is none and keys.has(naming.key(path)))
  @skips.retain(skip => not matching.has(skip.path))
  for path, _ in matching { @skip(path, why) }
}

// Leaves out a path that's ignored or whose name can't be synced, and returns whether it did. Our
// own folder is left out at any depth, since a subfolder may be synced with another store.
pub fn Survey.skip_by_name(edit self, path: Str, kind: Kind, rules: Rules) -> Bool {
  if is_own(path) {
    @items[path] = Item { entry: :skipped }
  } else if rules.ignores_itself(path, kind) {
    @ignore(path, kind)
  } else if not is_utf8_name(path) {
    @skip(path, "its name isn't UTF-8")
  } else {
    return false
  }

  true
}

// Names that differ only in case are one name, so a plan leaves all their spellings alone if one is
// skipped. This skips the other spellings of the paths in `skipped`, so that the user is told.
pub fn Survey.skip_twins(edit self, skipped: Set<Text>) {
  by_key = Map.of(skipped.keys(), path => (naming.key(path), copy path))
  for path in @items.keys() {
    if not skipped.has(path) and by_key.get(naming.key(path)) is some(twin) {
      @skip(path, "its name differs only in case from {twin}, which is skipped")
    }
  }
}

pub fn can_sync_name(path: Str) -> Bool { not is_own(path) and is_utf8_name(path) }

fn is_own(path: Str) -> Bool { naming.key(tree.name(path)) == own_folder }

fn is_utf8_name(path: Str) -> Bool { system.raw_name_bytes(path) == path.bytes }

expect can_sync_name("d/.hidden") and can_sync_name("café")
expect not can_sync_name("d/.FolderSync") and not can_sync_name(system.decode_file_name([0xff]))
