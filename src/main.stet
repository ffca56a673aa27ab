// The command line. This module and the two that it calls on, reading and saving, are all that
// touch files.
import cli
import error
import file_trees
import io
import json
import sockets
import system
import ./fill
import ./reading
import ./saving
import ./trees { Mode, Tree }
import ./values

// The only change that the program makes to any disk is to save a folder that didn't exist.
claim never uses files except [files.read, file_trees.save_tree_preserving]

// Distills past project folders into a starter with named blanks, and fills one in.
type Command =
  | fill(starter: cli.File, values: cli.File, Fill)  // make a new folder from a starter

data Fill {
  out: cli.File,    // the folder to make
  from: cli.File?,  // where to find the files that the values list under "own files"
}

Command is cli.Cli
Fill is cli.Cli { out as "-o --out FOLDER", from as "--from FOLDER" }

// Why the command can't go on, in words for the user.
data Refusal { message: Text }

// Where the tree with blanks is, inside a starter.
const tree_folder = "tree"

fn run_fill(starter: cli.File, values_file: cli.File, options: Fill) {
  check_output(options.out, starter)
  given = values.decode(io.read(values_file.path())) catch json.Error(e) {
    fail Refusal { message: "{values_file.text()}: {e}" }
  }

  var origins: List<io.Folder> = [io.Folder.open_to_read(starter.path()).subfolder(tree_folder)]
  scan = reading.scan_all(origins).remove(0)
  for (path, reason) in scan.skipped { warn("skipped {path}: {reason.explanation}") }

  tree = fill.fill(scan.tree, given, own_origin: 1) catch e {
    fail Refusal { message: e.message() }
  }

  if options.from is some(from) {
    check_output(options.out, from)
    origins.push(io.Folder.open_to_read(from.path()))
  } else if given.has_own_files() {
    fail Refusal { message: "the values list \"own files\", so say where they are with --from" }
  }

  save(options.out, tree, scan.mode, origins)
}

fn check_output(out: cli.File, input: cli.File) {
  if io.exists(out.path()) { fail Refusal { message: "{out.text()} already exists" } }
  if io.is_within(out.path(), input.path()) {
    fail Refusal { message: "{out.text()} would be inside {input.text()}" }
  }
}

// A signal stops the save and removes what it had written, and then ends the program as usual.
fn save(out: cli.File, tree: Tree, mode: Mode, origins: [io.Folder]) {
  (problem, signal) = sockets.until_signal([:int, :term, :hup], 30s, () => {
    saving.save(out.path(), tree, mode, origins) catch e {
      return some(match e {
        io.Error(cause) => cause.unquoted()
        error.Error(cause) => cause.operator_message()
      })
    }

    none
  })

  if signal is some(received) { Signals.exit_with_signal(received) }
  if problem is some(message) {
    fail Refusal { message: "couldn't make {out.text()}: {message}" }
  }
}

fn warn(message: Str) { Log.line("starter: {system.unquoted_line(message)}") }

fn main() -> u8 {
  command = cli.read<Command>("starter") catch e { return cli.report(e) }
  match command {
    :fill(starter, values_file, options) => run_fill(starter, values_file, options)
  } catch failure {
    warn(match failure {
      Refusal(refusal) => refusal.message
      io.Error(cause) => cause.unquoted()
    })

    return 1
  }

  0
}
