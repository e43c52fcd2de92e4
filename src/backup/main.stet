// The backup program, which a release writes to out/backup.
//
// A server may be saving while this reads, and files that were read at different moments needn't
// fit together. So a copy is only kept if a second reading finds every file as the first did. It's
// then what a crash between the two would have left, and the store is made to start from that.
import cli
import error
import file_trees
import io
import sha256 { Sha256 }
import system
import tasks

// Copies the book to a new folder, whether or not its server is running.
data Options {
  from: cli.File,  // the server's DATA folder
  to: cli.File,    // the folder to make
}

Options is cli.Cli { from as "--from FOLDER", to as "--to NEW_FOLDER" }

const most_tries = 60
const wait_between_tries = 500ms

type Digest = [u8; 32]

fn main() -> u8 {
  options = cli.read<Options>("backup") catch e { return cli.report(e) }
  back_up(options.from.path(), options.to.path()) catch e { return io.report(1, "backup: {e}") }

  0
}

fn back_up(from: Path, to: Path) {
  for _ in 0..most_tries {
    copy_if_unchanged(from, to) catch error.Error(e) {
      if e.code != "changed" { fail e }
      _ = tasks.sleep(wait_between_tries)
      continue
    }

    return
  }

  fail error.other("the book kept changing, so nothing was copied. Try again when it's quieter")
}

// The new folder appears whole, or not at all.
fn copy_if_unchanged(from: Path, to: Path) {
  names = store_files(from)
  if names.is_empty() { fail error.other("{from} has no book in it") }
  file_trees.save_tree_with(to, system.TreeOptions { max_total_bytes: Size.largest() }, tree => {
    var copied = List<Digest>()
    for name in names {
      tree.add_file(name, add => copied.push(read_through("{from}/{name}", add)))
    }

    if store_files(from) != names { fail changed() }
    if names.map(name => read_through("{from}/{name}", _ => {})) != copied { fail changed() }
  })
}

// These hold the whole book, so long as it has no uploads and no tables on disk.
fn store_files(folder: Path) -> List<Text> {
  io.list_names(folder).filter(name => name.starts_with("state."))
}

fn read_through(file: Path, add: fn([u8]) fails error.Error) -> Digest {
  var hash = Sha256()
  io.open(file).read_with(chunk => {
    hash.add(chunk)
    add(chunk)
  }) catch io.Error { reason: :missing | :busy, .. } {
    fail changed()
  }

  hash.digest()
}

fn changed() -> error.Error { error.conflict(code: "changed") }
