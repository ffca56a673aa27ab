// The command line. This module and the two that it calls on, reading and saving, are all that
// touch files.
import cli
import error
import file_details
import file_trees
import io
import json
import sockets
import system
import ./chosen_names
import ./distill
import ./fill
import ./layout
import ./leftovers
import ./past_races { Race }
import ./quorum { Quorum }
import ./reading
import ./report
import ./round_trip
import ./saving
import ./trees { Mode, Tree }
import ./values

// The only change that the program makes to any disk is to save a folder that didn't exist.
claim never uses files except [files.read, file_trees.save_tree_preserving]

claim before file_trees.save_tree_preserving(_, options, _, _, _) {
  not options.replace_target and not options.allow_empty_target and options.links_anywhere is none
}

claim never uses file_trees.save_tree_preserving except [saving.save]
claim never uses saving.save except [run_distill, run_fill]

// Distills past project folders into a starter with named blanks, and fills one in.
type Command =
  | distill(races: List<cli.File>, Distill)          // make a starter from two or more past races
  | fill(starter: cli.File, values: cli.File, Fill)  // make a new folder from a starter

data Distill {
  out: cli.File,               // the starter to make
  min: Int?,                   // how many races need to have an entry (default: more than half)
  rename: List<(Text, Text)>,  // give a blank or a list another name, as in station.number_2=km
}

data Fill {
  out: cli.File,    // the folder to make
  from: cli.File?,  // where to find the files that the values list under "own files"
}

Command is cli.Cli

Distill is cli.Cli {
  out as "-o --out FOLDER", min as "--min N", rename as "--rename OLD=NEW"
}

Fill is cli.Cli { out as "-o --out FOLDER", from as "--from FOLDER" }

// Why the command can't go on, in words for the user.
data Refusal { message: Text }

fn run_distill(folders: [cli.File], options: Distill) {
  // What's saved is the starter that was distilled with the quorum that the user asked for.
  claim before saving.save(_, top, _, _) {
    any distill.distill(past, used, _) returned distilled {
      is_asked_for(used, folders.size, options.min)
        and layout.has_tree(top, distilled)
        and any layout.files(shown, named, _, _) returned laid_out {
          identical(shown, distilled) and identical(named, past) and identical(laid_out, top)
        }
    }
  }

  // It's saved where the user asked, and not inside a race.
  claim before saving.save(to, _, _, _) {
    identical(to, options.out.path())
      and every folder in folders { is_outside(options.out, folder) }
  }

  // No race counts twice.
  claim before distill.distill(_, _, _) { are_separate(folders) }

  quorum = choose_quorum(folders.size, options.min)
  chosen = chosen_names.from_pairs(options.rename) catch e {
    fail cli.invalid("starter", e.message)
  }

  origins = folders.map(folder => io.Folder.open_to_read(folder.path()))
  for folder in folders { check_output(options.out, folder) }
  check_separate(folders)

  names = layout.race_names(folders.map(folder => io.real_path(folder.path())))
  var races = List<Race>(), mode: Mode = 0o777
  for index, scan in take reading.scan_all(origins) {
    mode &= scan.mode
    skipped = scan.skipped.map(((path, reason)) => (path, Text(reason.explanation)))
    unopened = scan.unopened.map(((path, problem)) => (path, Text(problem.explanation)))
    races.push(Race { name: names[index], tree: scan.tree, skipped, unopened })
  }

  made = distill.distill(races, quorum, chosen)
  flagged = leftovers.find(made)
  save(options.out, layout.files(made, races, quorum, flagged), mode, origins)
  Console.print(report.summary(made, quorum))
  if report.warning(flagged) is some(warning) { Console.print(warning) }
  Console.print("Read report.txt in it, and fill in a copy of new.json for the next race.")
}

// Without --min, it's the least number that's more than half.
spec fn is_asked_for(quorum: Quorum, races: Int, wanted: Int?) -> Bool {
  quorum.races == races
    and if wanted is some(needed) {
      quorum.needed == needed
    } else {
      2 * quorum.needed > races and 2 * (quorum.needed - 1) <= races
    }
}

fn choose_quorum(races: Size, wanted: Int?) -> Quorum {
  claim succeeds == (races >= 2 and 1 <= (wanted else 1) <= races)
  claim if succeeds { is_asked_for(result, races, wanted) }

  if races < 2 {
    fail cli.invalid("starter", "distill needs at least two races")
  }

  needed = wanted else return Quorum.majority(races)
  if not 1 <= needed <= races {
    fail cli.invalid("starter", "--min has to be from 1 to {races}")
  }

  Quorum { races, needed }
}

// Whether the system has said so, with links resolved.
spec fn is_outside(inner: cli.File, outer: cli.File) -> Bool {
  any io.is_within(path, folder) returned is_inside {
    identical(path, inner.path()) and identical(folder, outer.path()) and not is_inside
  }
}

spec fn are_separate(folders: [cli.File]) -> Bool {
  every index, inner in folders {
    every other, outer in folders { index == other or is_outside(inner, outer) }
  }
}

// A race that was named twice, or through a link, would count twice toward the quorum.
fn check_separate(folders: [cli.File]) {
  claim if succeeds { are_separate(folders) }

  for index, inner in folders {
    for other, outer in folders {
      if index != other and io.is_within(inner.path(), outer.path()) {
        fail Refusal {
          message: "{inner.text()} is the same folder as {outer.text()}, or inside it",
        }
      }
    }
  }
}

fn run_fill(starter: cli.File, values_file: cli.File, options: Fill) {
  // The new race is saved where the user asked, and not inside a folder that it's made from.
  claim before saving.save(to, _, _, _) {
    identical(to, options.out.path())
      and is_outside(options.out, starter)
      and if options.from is some(from) { is_outside(options.out, from) }
  }

  check_output(options.out, starter)
  given = values.decode(io.read(values_file.path())) catch json.Error(e) {
    fail Refusal { message: "{values_file.text()}: {e}" }
  }

  top = io.Folder.open_to_read(starter.path())
  var origins: List<io.Folder> = [top.subfolder(layout.tree_folder)]
  scan = reading.scan_all(origins, format_of(top)).remove(0)
  for (path, reason) in scan.skipped { warn("skipped {path}: {reason.explanation}") }

  tree = fill.fill(scan.tree, given, own_origin: 1) catch e {
    fail Refusal { message: e.message() }
  }

  if options.from is some(from) {
    check_output(options.out, from)
    origins.push(io.Folder.open_to_read(from.path()))
  } else if given.has_own_files() {
    fail Refusal { message: "the values list \"own files\", so say where they are with --from" }
  }

  mode = scan.mode & reading.mode_of(file_details.metadata_of(top))
  save(options.out, tree, mode, origins)
}

fn format_of(starter: io.Folder) -> reading.Format {
  names = starter.list_names("")
  if not names.has(layout.format_file) { return layout.format_of(names, none) }

  // Older starters never had this file read, so it may be anything.
  stated: List<u8> = starter.read(layout.format_file) catch io.Error {
    reason: :link | :is_folder,
    ..,
  } {
    []
  }

  layout.format_of(names, stated)
}

fn check_output(out: cli.File, input: cli.File) {
  if io.exists(out.path()) { fail Refusal { message: "{out.text()} already exists" } }
  if io.is_within(out.path(), input.path()) {
    fail Refusal { message: "{out.text()} would be inside {input.text()}" }
  }
}

// A signal stops the save and removes what it had written, and then ends the program as usual.
fn save(out: cli.File, tree: Tree, mode: Mode, origins: [io.Folder]) {
  (problem, signal) = sockets.until_signal([:int, :term, :hup], 30s, () => {
    saving.save(out.path(), tree, mode, origins) catch e {
      return some(match e {
        io.Error(cause) => cause.unquoted()
        error.Error(cause) => cause.operator_message()
      })
    }

    none
  })

  if signal is some(received) { Signals.exit_with_signal(received) }
  if problem is some(message) {
    fail Refusal { message: "couldn't make {out.text()}: {message}" }
  }
}

fn warn(message: Str) { Log.line("starter: {system.unquoted_line(message)}") }

fn main() -> u8 {
  command = cli.read<Command>("starter") catch e { return cli.report(e) }
  match command {
    :distill(races, options) => run_distill(races, options)
    :fill(starter, values_file, options) => run_fill(starter, values_file, options)
  } catch failure {
    warn(match failure {
      cli.Error(mistake) => return cli.report(mistake)
      Refusal(refusal) => refusal.message
      chosen_names.Refused(refused) => refused.message()
      round_trip.TooMuch(e) =>
        "{e.race}'s values are too large or too deeply nested for fill to read"
      io.Error(cause) => cause.unquoted()
    })

    return 1
  }

  0
}
