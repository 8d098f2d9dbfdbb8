// Each download gets one line in the report.
import server/scenarios { Peers, checkpoint, remove_file, write_file }
import ../fake_store { FakeStore }
import ./helpers { interrupted, paused_sync, settle, sync_folder, synced, with_synced }
import ./mistakes { Mistake, Slips }

with scenarios, Peers = FakeStore {}

test "a download is reported even if its file is then replaced or deleted in the store" {
  Peers.gives_etag_for_put = false
  with_synced("a.txt=a b.txt=b c.txt=c", () => {
    write_file("one/a.txt", "edited")
    remove_file("one/b.txt")

    outcome = sync_folder("one")
    expect outcome.exit_code == 0 and Peers.count("GET") == 3
    lines = outcome.stdout.lines()
    expect lines.last() == "1 uploaded, 0 downloaded, 0 moved, 1 deleted, 0 conflict copies."
    expect lines[..lines.size - 1].sorted() == [
      "delete    b.txt (in the store)",
      "download  a.txt (only to compare)",
      "download  b.txt (only to compare)",
      "download  c.txt (only to compare)",
      "upload    a.txt (edited)",
    ]
  })
}

test "a download that's only to compare is reported by its own run, even if that's cut off" {
  Peers.gives_etag_for_put = false
  with_synced("a=1", () => {
    write_file("one/a", "edited")
    expect interrupted(0, "PUT") == ["download  a (only to compare)"]
    expect synced("one") == ["upload a (edited)"]
  })
}

test "a download that was kept after an outage is reported even if its file is gone by then" {
  with_synced("", () => {
    for name in ["a", "b"] { Peers.put(name, name) }
    Peers.outage_from = "GET b"
    expect sync_folder("one").stdout == ""

    Peers.recover()
    Peers.remove("a")
    expect synced("one") == ["download a (only to compare)", "download b (added)"]
  })
}

type Ending = finished | stopped | outage(request: u8) | interrupted(uploads: Bool) | saved_over(u8)

// Each round, both computers change some of three files, and then a sync of "one" ends in some way.
data Round { slips: Slips, ending: Ending }

type Rounds = List<Round> where it.size <= 3

fn end_sync(ending: Ending) {
  Peers.recover()
  match ending {
    :finished => _ = sync_folder("one", "--max-delete 100")
    :stopped => _ = sync_folder("one", "--max-delete 0")
    :outage(request) => {
      Peers.outage_from = "{["GET", "PUT", "DELETE", "MOVE"][request % 4]} file{request % 3}"
      _ = sync_folder("one", "--max-delete 100")
    }
    :interrupted(uploads) => _ = interrupted(1, if uploads { "PUT" } else { "GET" })
    :saved_over(operation) => _ = paused_sync("one", "--max-delete 100", 1 + Int(operation), _ => {
      write_file("one/file0", "saved during a run")
    })
  }

  Peers.recover()
}

test "each download gets one line, whatever happens to its file and however the runs end" (
  rounds: Rounds,
  has_hash_etags: Bool,
  gives_etag_for_put: Bool,
) {
  set_time_limit(120s)
  (Peers.has_hash_etags, Peers.gives_etag_for_put) = (has_hash_etags, gives_etag_for_put)
  with_synced("file0=file0 file1=file1 file2=file2", () => {
    since = checkpoint()
    Peers.downloads.clear()
    for number, round in rounds {
      for index, (kind, origin) in round.slips {
        file = "file{index % 3}"
        Mistake { file, kind, origin }.enact(origin, true)
        if kind is :added { write_file("{origin.name}/{file}", "{number} {index}") }
      }

      _ = synced("two", "--max-delete 100")
      end_sync(round.ending)
    }

    // A line may have a file's name from after a rename, which starts in the same way.
    settle()
    told = since.output().lines().filter_map(line => line.strip_prefix("download  "))
    expect told.map(rest => copy rest[..5]).sorted()
      == Peers.downloads.map(path => copy path[..5]).sorted()
  })
}
