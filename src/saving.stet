// Saves a tree as a new folder, which appears whole or not at all.
import file_details
import file_trees
import io
import system { EntryMetadata, UnpackStep }
import tasks
import ./reading
import ./trees { Entry, Mode, Tree }

// Fails if `to` exists. Binary files are copied from `origins`. Of each mode, the new entry keeps
// only whether it's private and whether it's executable, and the umask decides the rest.
pub fn save(to: Path, tree: Tree, top_mode: Mode, origins: [io.Folder]) {
  claim before file_trees.save_tree_preserving(target, _, _, _, _) { identical(target, to) }

  options = system.TreeOptions {
    max_total_bytes: Size.largest(),
    max_entries: Size.largest(),
    max_name_bytes: Size.largest(),
    max_depth: Size.largest(),
    special_files: :inside_links_or_reject,
    allow_control_chars: true,
    allow_executable: true,
    mode: 0o600 | (top_mode & 0o066),
  }

  var pending = List<(Text, Frozen<Entry>)>(), copying: Copying? = none
  push_children(edit pending, "", tree)
  keep = file_trees.Preserve { times: false }
  _ = file_trees.save_tree_preserving(to, options, keep, none, (_, edit bytes) => {
    if not tasks.yield_now() { fail io.error(to, :canceled) }  // A signal cancels the save.
    if edit copying is some(source) {
      if source.file.next_at(edit source.at) is some(chunk) {
        bytes.append(chunk)
        return UnpackStep.bytes
      }

      copying = none
    }

    (path, entry) = pending.pop() else return UnpackStep.done
    metadata = EntryMetadata { mode: entry.mode }
    match entry.body {
      :folder(children) => {
        push_children(edit pending, path, children)
        UnpackStep.folder(path, metadata)
      }
      :text(text) => {
        bytes.append(system.raw_name_bytes(text))
        UnpackStep.file(path, metadata)
      }
      :document(document) => {
        bytes.extend(document.bytes)
        UnpackStep.file(path, metadata)
      }
      :binary(source) => {
        origin = origins[source.origin]
        file = origin.open(source.path)

        // A race's own file may be more private than the starter's stand-in for it.
        var allowed = reading.mode_of(file_details.metadata_of(file))
        if source.is_own { allowed &= mode_above(origin, source.path) }
        may_run = (allowed & 0o044) >> 2
        mode: Mode = entry.mode & (0o700 | allowed | may_run)
        copying = Copying { file, at: 0 }
        UnpackStep.file(path, EntryMetadata { mode })
      }
      :link(target) => UnpackStep.link(path, target, EntryMetadata {})
    }
  })
}

// What all the folders on the way to the path allow.
fn mode_above(top: io.Folder, path: Str) -> Mode {
  var mode: Mode = 0o777
  for folder in trees.folders_above(path) {
    mode &= reading.mode_of(
      file_details.metadata_in(top, folder) else fail top.error(folder, :missing)
    )
  }

  mode
}

type Copying { file: io.File, at: Size }

fn push_children(edit pending: List<(Text, Frozen<Entry>)>, folder: Str, children: Tree) {
  for name, entry in children { pending.push((trees.join(folder, name), entry)) }
}
