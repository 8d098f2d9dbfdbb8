// A disk that hasn't room for all that a run would download.
import system { Disk }
import server/scenarios { Peers, checkpoint, main_host, read_file, remove_file, wait, write_file }
import ../disk
import ../fake_store { FakeStore }
import ../log_lines
import ../tree
import ./helpers {
  by_hand, contents, count_starting, files_in, is_stored, list, set_file, settle, stored,
  stored_files, sync_folder, synced, with_synced, with_ten_files, write_files,
}

with scenarios, Peers = FakeStore {}

fn set_free_space(bytes: Int) { main_host().edit_disk(machine => machine.free_bytes = bytes) }

fn free_space() -> Int { main_host().edit_disk(machine => machine.free_bytes) }

fn padded(text: Str, size: Int) -> Text { text.pad_end(size, '.') }

// The store gains 2 MB in 100 files.
fn add_videos() {
  for number in 0..100 { Peers.put("video/{number}", padded("{number}", 20_000)) }
}

test "downloads that don't fit are reported, hold up no upload, and keep no space" {
  with_ten_files(() => {
    add_videos()
    write_file("one/mine", "mine")
    set_free_space(1_000_000)

    outcome = sync_folder("one")
    expect outcome.exit_code == 1 and is_stored("mine")
    expect outcome.stderr.lines().count(line => line.ends_with(": the disk is full"))
      == Peers.files.size - files_in("one").size

    Peers.remove("video")
    expect count_starting(synced("one", "--max-delete 100"), "download") == 0
    expect free_space() > 990_000 and contents("one") == stored()
  })
}

test "a file that's larger than all the room is reported, isn't fetched, and holds up no other" {
  with_ten_files(() => {
    for (name, size) in [("large", 2_000_000), ("small", 10)] { Peers.put(name, padded("", size)) }
    write_file("one/mine", "mine")
    set_free_space(1_000_000)

    outcome = sync_folder("one")
    [failure, _] = outcome.stderr.lines() else panic("{outcome.stderr}")
    expect failure.contains(" large") and failure.ends_with(": the disk is full")
    expect outcome.exit_code == 1 and is_stored("mine") and read_file("one/small") is not none
    expect free_space() > 990_000 and not Peers.requests.has("GET large")
  })
}

test "a list that doesn't fit is fetched once, and still obeyed" {
  with_ten_files(() => {
    Peers.put(list, padded("#", 1_000_000) + "\n*.key\n")
    write_files("one", "mine=mine my.key=private")
    set_free_space(200_000)

    outcome = sync_folder("one")
    expect outcome.exit_code == 1 and Peers.count("GET") == 1
    expect outcome.stdout.lines()[..2]
      == ["download  {list} (only to compare)", "upload    mine (added)"]
    expect outcome.stderr.lines()[0] == "skipped   {list} (in the store): the disk is full"
    expect is_stored("mine") and not is_stored("private")
  })
}

test "a rename in the store is still recognized if there's no room for the file" {
  Peers.has_hash_etags = false
  with_synced("a={padded("", 200_000)}", () => {
    Peers.folders.add("d")
    Peers.move("a", "d/b")
    write_file("one/a", "edited")
    set_free_space(each(100_000, 10_000))
    _ = synced("one")
    expect stored() == "d/ d/b=edited"
  })
}

test "a folder that an earlier version left full recovers" {
  with_ten_files(() => {
    write_file("one/mine", "mine")
    write_file("one/.foldersync/incoming/0123", padded("", 1_000_000))
    event = `{"finished":{"name":"0123","path":"video/0"}}`
    log = ".foldersync/incoming/log"
    write_file("one/{log}", log_lines.seal(log, event) + "\n0123456789abcdef \{\"fini")
    set_free_space(0)

    expect synced("one") == ["download video/0 (only to compare)", "upload mine (added)"]
    expect synced("one").is_empty() and free_space() > 990_000
  })
}

test "files that are only compared needn't fit" {
  with_synced("", () => {
    add_videos()
    for path, file in Peers.files { write_file("one/{path}", file.bytes) }
    set_free_space(1_000_000)
    expect synced("one")
      == Peers.files.keys().map(path => "download {path} (only to compare)").sorted()
    expect synced("one").is_empty()
  })
}

// What has happened to a file since the last sync.
type News =
  | added_there
  | edited_there
  | deleted_there
  | listed_there  // It's a new list, of one long comment.
  | added_on_both
  | edited_on_both
  | moved_there_and_edited_here
  | added_here
  | edited_here
  | respelled_here
  | deleted_here

type Kilobytes = Int where 0 <= it <= 150

type Bulletin = List<(News, Kilobytes)> where it.size <= 12

// Returns the text that has to reach the store, if any.
fn News.enact(self, path: Str, size: Int) -> Text? {
  (mine, theirs) = (padded("mine {path}", size), padded("#theirs {path}", size))
  match self {
    :added_there => Peers.put("new/{path}", theirs)
    :edited_there | :edited_on_both => Peers.put(path, theirs)
    :moved_there_and_edited_here => {
      Peers.folders.add("moved")
      Peers.move(path, "moved/{path}")
    }
    :deleted_there => Peers.remove(path)
    :listed_there => Peers.put(list, theirs)
    :added_on_both => for side in tree.Side.all { set_file(side, "{path}2", theirs) }
    :respelled_here | :deleted_here => remove_file("one/{path}")
    :added_here | :edited_here => {}
  }

  match self {
    :added_here => write_file("one/{path}2", mine)
    :edited_here | :edited_on_both | :moved_there_and_edited_here => write_file("one/{path}", mine)
    :respelled_here => write_file("one/{path.upper_ascii()}", mine)
    else => return none
  }

  mine
}

// A quota doesn't show in a disk's free space.
fn hide_free_space() {
  for _ in 0..100 { Disk.free_space.answer_next(:ok(1_000_000_000)) }
}

test "with room for its record, a run sends my changes, saves it, and keeps no download" (
  bulletin: Bulletin,
  spare: Kilobytes,
  left_over: Kilobytes,
  has_quota: Bool,
  gives_etags: Bool,
) {
  set_time_limit(120s)
  (Peers.gives_etag_for_put, Peers.keeps_etag_on_move) = (gives_etags, gives_etags)
  paths = List.filled_by(bulletin.size, number => "file{number.zero_pad(2)}")
  files = List.filled_by(paths.size, at => "{paths[at]}={padded(paths[at], 1000 * bulletin[at].1)}")
  with_synced(files.join(" ") + " spare=0", () => {
    var mine = List<Text>()
    for at, (news, size) in bulletin {
      if news.enact(paths[at], 1000 * size) is some(text) { mine.push(text) }
    }

    theirs = stored_files().values().filter(text => text.starts_with("#theirs"))
    write_file("one/.foldersync/incoming/left over", padded("", 1000 * left_over))
    room = 8_000 + 3_000 * spare
    set_free_space(room)
    if has_quota { hide_free_space() }
    since = checkpoint()
    Peers.downloads.clear()

    outcome = sync_folder("one", "--max-delete 100")
    expect mine.all(is_stored)
    for at, (news, _) in bulletin {
      if news is :deleted_here { expect not Peers.files.has(paths[at]) }
    }

    by_hand(machine => expect machine.list_names("one/.foldersync") == ["held", "record.json"])
    expect outcome.exit_code == if contents("one") == stored() { 0 } else { 1 }

    // What's missing is reported, and really doesn't fit.
    here = files_in("one")
    for path, text in stored_files() {
      if here.get(path) == text { continue }
      expect outcome.stderr.lines().any(line => {
        line.ends_with(": the disk is full") and line.contains(" {path[..3]}")
      })

      expect text.size + 100_000 > free_space()
    }

    set_free_space(1_000_000_000)
    settle()
    told = since.output().lines().count(line => line.starts_with("download"))
    expect (mine + theirs).all(is_stored) and told == Peers.downloads.size
  })
}

test "a run whose journal wouldn't fit beside the record still sends my changes" {
  with_synced(List.filled_by(100, number => "d/{number}={number}").join(" "), () => {
    by_hand(machine => machine.rename("one/d", "one/e"))
    set_free_space((read_file("one/{disk.record_file}") else "").size * 3 / 2)
    expect count_starting(synced("one"), "move") == 100 and synced("one").is_empty()
  })
}

test "downloads that fit leave room for later runs, though the record grows as files settle" {
  Peers.has_hash_etags = false
  with_synced("", () => {
    for number in 0..1000 { Peers.put("{number}", padded("", 4096)) }
    set_free_space(4_000_000)
    for round in 0..8 {
      write_file("one/mine", "{round}")
      expect sync_folder("one").exit_code == 1 and is_stored("{round}")
      expect free_space() > (read_file("one/{disk.record_file}") else "").size * 3 / 2
      wait(1m)
    }
  })
}

test "a run that's short of room keeps no download through an outage" {
  with_ten_files(() => {
    add_videos()
    write_file("one/mine", "mine")
    set_free_space(1_000_000)
    has_quota = each(true, false)
    if has_quota { hide_free_space() }
    Peers.outage_from = each(if has_quota { "GET video/9" } else { "GET video/3" }, "PUT mine")
    expect sync_folder("one").exit_code == 1
    expect free_space() + 20_000 * (files_in("one").size - 11) > 980_000
  })
}
