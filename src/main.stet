// foldersync FOLDER URL
//
// Keeps a folder and a WebDAV store the same. README.md has the details.
import cli
import client
import io
import json
import settings
import system
import web
import ./disk
import ./lists
import ./naming
import ./record { Record }
import ./report
import ./store { Store }
import ./sync
import ./verdict

// Apart from the downloads in its own folder, the program changes nothing but through `carry_out`.
claim never uses files except [
  files.read,
  disk.open,
  disk.LocalFolder.write_back,
  disk.LocalFolder.make_own_folders,
  disk.LocalFolder.receive,
  disk.LocalFolder.discard_downloads,
  sync.carry_out,
]

claim never uses Http except [
  store.Store.list,
  store.Store.is_down,
  store.Store.download,
  sync.carry_out,
]

claim never uses sync.carry_out except [sync.run]

// Syncs FOLDER both ways with the WebDAV folder at URL. To sign in, set FOLDERSYNC_TOKEN, or
// FOLDERSYNC_USER and FOLDERSYNC_PASSWORD.
data Options {
  folder: cli.File,
  url: cli.Setting,
  max_delete: verdict.Percent = 50,  // change nothing if more than this share of files would go
  show_ignored: Bool,                // list what .foldersyncignore leaves out
  computer: cli.AnyText?,            // put NAME in the names of conflict copies from this folder
}
  where computer is not some(name) or naming.is_computer_name(name.text()),
    "--computer has to be 1 to 40 bytes of UTF-8, with no /, \\ or control character"

Options is cli.Cli {
  folder as "FOLDER",
  url as "URL",
  max_delete as "--max-delete PERCENT",
  show_ignored as "--show-ignored",
  computer as "--computer NAME"
}

table Exit     | code: u8 {
  unfinished   | 1
  cannot_start | 2
  stopped      | 3
}

// Ends the run with a message for the user.
data Stop { exit: Exit, message: Text }

fn cannot_start(message: Str) -> Stop { Stop { exit: :cannot_start, message } }

fn cannot_use(list: lists.Unusable) -> Stop {
  Stop {
    exit: if list.side is :local { :cannot_start } else { :unfinished },
    message: "nothing was changed, because the list {list.path} ({report.place_of(list.side)}) "
      + "can't be used: {list.why}",
  }
}

fn connect(address: cli.Setting) -> Store {
  url = settings.parse_url(address.setting())
    else fail cannot_start("the URL has to be http or https, with no user name, space or #")
  if url.has('?') { fail cannot_start("the URL can't have a query") }
  store.at(url, credential(url)) catch e { fail cannot_start("{e}") }
}

fn credential(url: Url) -> web.Auth? {
  if settings.has("FOLDERSYNC_TOKEN") { return web.bearer_from_env("FOLDERSYNC_TOKEN", url) }
  user = try settings.text("FOLDERSYNC_USER")
  web.basic_from_env(user, "FOLDERSYNC_PASSWORD", url)
}

// With another store's record, every file would look deleted.
fn last_record(folder: disk.LocalFolder, remote: Store) -> Record {
  remedy =
    "Remove {disk.record_file} to start afresh, which merges the two sides and deletes nothing"
  saved = folder.load_record() catch e {
    fail match e {
      io.Error(cause) => cannot_start("{cause}")
      json.Error(cause) => cannot_start("the record of the last sync is damaged: {cause}. {remedy}")
    }
  }

  last = saved else return Record { store: remote.url }
  if last.store != remote.url {
    fail cannot_start("this folder syncs with {last.store}. {remedy}")
  }

  last
}

fn run(options: Options) {
  remote = connect(options.url)
  folder = disk.open(options.folder.path()) catch e {
    fail cannot_start(if e.reason is :busy { "another run is syncing this folder" } else { "{e}" })
  }

  last = last_record(folder, remote)
  computer = options.computer?.text()
  ending = sync.run(
    folder, remote, last, options.max_delete, options.show_ignored, computer,
  ) catch e {
    message = match e {
      io.Error(cause) => "{cause}"
      store.Failure(:missing) => "the store has no folder at {remote.url}"
      store.Failure(failure) => failure.message()
      lists.Unusable(list) => fail cannot_use(list)
    }

    fail Stop { exit: :unfinished, message }
  }

  match ending {
    :in_sync => {}
    :stopped(deletions, files) => fail Stop {
      exit: :stopped,
      message: "nothing was changed, because this run would delete {deletions} of "
        + "{report.counted(files, "file", "files")}, which is over {options.max_delete}%. "
        + "If that's right, run it with a higher --max-delete",
    }
    :unfinished => fail Stop {
      exit: :unfinished,
      message: "not everything is in sync yet, so run it again",
    }
  }
}

fn main() -> u8 {
  options = cli.read<Options>("foldersync") catch e { return cli.report(e) }

  // Each failure is reported with its file's name, so the client needn't log it too.
  with Http = client.new_pool(quiet: true) {
    run(options) catch stop {
      return io.report(stop.exit.code, "foldersync: {system.unquoted_line(stop.message)}")
    }
  }

  0
}
