// A private folder beside the output folder, in which the new tree is built and the old one is
// removed. A look at the output folder is out of date at once, since anyone may save a file there.
// So the look that counts comes after the swap, when the old tree can't be reached by its name.
//
// A run that's killed can leave the stage in any of these states, and `clear` starts from each:
//
//   The stage has      The run had                                 What clears it
//   no spares          built part of the new tree, and no more     sweep
//   spares and a tree  built it, and may have swapped it in        clear_tree
//   a folder aside     made one or two of a swap's three renames   settle_swap
//
// file_trees can replace a folder too, but it removes the old one with all that's in it.
import bytes
import error
import file_details
import file_trees { TreeWriter }
import io
import system { Disk, FsError }
import unix { FileInfo }
import ./refusal { Refusal }
import ./spares { Spares, is_hidden_file }

// The new tree, or after a swap the old one.
const tree_name = "tree"

// Where the output folder waits during a swap, on a disk that can't do that in one step. An earlier
// version used other names with this ending.
const aside_ending = "-old"
const aside_name = tree_name + aside_ending

// Saved before the swap, so that after a crash the next run knows what it may remove.
const spares_name = "spares"

const lock_name = "lock"
const probe_name = "probe"

// `parent` holds both the output folder, which is `target`, and the stage.
type Stage {
  parent: io.Folder,
  target: Text,
  folder: io.Folder,
  name: Text,
  lock: io.File,
  // Who owns what this run makes, which a shared drive may choose.
  user: Int,
}

// Puts the tree that `build` makes in the output folder's place. `build` returns what's spare in
// both, and only one run at a time gets that far.
pub fn replace<E>(
  output: Path,
  options: system.TreeOptions,
  build: fn(edit TreeWriter) -> Spares fails E | error.Error,
) {
  stage = Stage.open(output)
  {
    stage.clear()
    stage.refuse_target()
    stage.commit(file_trees.save_tree_in_with(stage.folder, tree_name, options, build))
  } catch e {
    stage.close()
    fail e
  }

  stage.close()
}

// Makes the stage, or takes over one that an earlier run has left.
fn Stage.open(output: Path) -> Stage {
  target = system.decode_file_name((output.name() else fail FsError.invalid.error()).bytes)
  if file_trees.is_unfinished(target) { fail FsError.invalid.error() }
  parent = open_parent(output)

  // The limits allow no name beside the output but those that std gives to an unfinished save.
  name = ".partial-tree-of-{target}"
  parent.make_folders(name, 0o700, durable: false)

  others = Refusal.others_stage(parent.name_of(name))
  {
    folder = parent.subfolder(name)
    lock = take_lock(folder)
    user = owner_of_new_files(folder)
    if file_details.metadata_of(folder).user != user { fail others }
    Stage { parent, target, folder, name, lock, user }
  } catch io.Error(failure) {
    // A run that's just ending takes the stage and its lock away.
    if failure.reason == :missing { fail FsError.busy.error() }
    if failure.reason == :denied { fail others }
    fail failure
  }
}

// The folder is named as the user spelled it, since messages give paths inside it.
fn open_parent(output: Path) -> io.Folder {
  (above, below) = output.display().trim_end_chars("/").cut_last('/')
  match FileInfo.open_parent(output, :manage) {
    :ok(handle) =>
      file_details.folder_of(io.File.of(handle, if below is none { "." } else { above }))
    :failed(reason) => fail reason.error()
  }
}

// Fails as busy if another run has the stage.
fn take_lock(folder: io.Folder) -> io.File {
  lock = folder.open_to_write(lock_name, mode: 0o600, durable: false)
  if Disk.lock(lock.handle, 0, 1, :exclusive) is :failed(reason) { fail reason.error() }

  // A lock on a file that the last run has since removed would keep nobody out.
  if folder.stat(lock_name)?.is_same_file(lock.stat()) != true { fail FsError.busy.error() }
  lock
}

// A shared drive may give this user's files to another name, so the way to learn which folders are
// this user's is to make a file, and see who owns it.
fn owner_of_new_files(folder: io.Folder) -> Int {
  folder.remove(probe_name, durable: false)
  file_details.metadata_of(folder.create_new(probe_name, replacing: none)).user
}

// Fails unless the output folder is missing, or is a folder of this user's.
fn Stage.refuse_target(self) {
  found = file_details.metadata_in(@parent, @target) else return
  if found.kind == :link { fail Refusal.output_is_link }
  if found.kind != :folder { fail Refusal.output_is_file }
  if found.user != @user { fail Refusal.others_output }
}

// Swaps the tree in, and out again if the old one has anything that isn't spare.
fn Stage.commit(self, spares: Spares) {
  @folder.save(spares_name, bytes.encode(spares))
  @parent.sync()

  // Thanks to this look, a refused run hardly ever shows its new settings for a moment.
  if @parent.exists(@target) { spares.refuse_unless_all_spare(@parent.subfolder(@target)) }
  is_swapped = @move_in() catch e { fail e.reason.error() }
  if not is_swapped { return }
  spares.refuse_unless_all_spare(@folder.subfolder(tree_name)) catch e {
    @swap()
    fail e
  }
}

// Returns false if there was no output folder to swap with.
fn Stage.move_in(self) -> Bool {
  @parent.rename_new("{@name}/{tree_name}", @target) catch io.Error { reason: :exists, .. } {
    @swap()
    return true
  }

  false
}

// Where the disk can't swap in one step, it takes three renames.
fn Stage.swap(self) {
  (tree, aside) = ("{@name}/{tree_name}", "{@name}/{aside_name}")
  if @parent.swap(tree, @target) { return }
  @parent.rename_new(@target, aside)
  @parent.rename_new(tree, @target)
  @parent.rename_new(aside, tree)
}

// Empties the stage but for its lock, wherever this run or an earlier one has stopped.
fn Stage.clear(self) {
  aside = @folder.list_names().first_where(name => name.ends_with(aside_ending))
  if aside is some(name) { @settle_swap(name) }
  if @folder.exists(spares_name) { @clear_tree() }
  @sweep()
}

// Undoes or finishes a swap that stopped between its renames, so that no folder is left aside.
fn Stage.settle_swap(self, aside: Str) {
  has_moved_in = not @folder.exists(tree_name) and @parent.exists(@target)
  if has_moved_in { return @folder.rename_new(aside, tree_name) }

  // The output folder's place is empty, unless the user has made another there since.
  path = "{@name}/{aside}"
  @parent.rename_new(path, @target) catch _ { fail @stranded(path) }
}

// The tree here may be the old one or the new one. Either may have been the output folder for a
// while, and so may hold a file of the user's.
fn Stage.clear_tree(self) {
  spares = bytes.try_decode<Spares>(@folder.read(spares_name)) else fail @stranded(@name)

  // A power cut mustn't undo the swap once the old tree has lost a file.
  @parent.sync()
  @folder.sync()

  // A program whose working folder is in the tree can still save there.
  while @folder.exists(tree_name) { @discard_tree(spares) }
  @folder.sync()
  @folder.remove(spares_name)
}

// The spares are saved before any swap, and only removed once the tree has gone. So with no spares
// here, nothing here has been in the output folder, and none of it is the user's. An earlier
// version saved none, but what it swapped out it was about to remove.
fn Stage.sweep(self) {
  for name in @folder.list_names() {
    if name != lock_name { @folder.remove_tree(name, durable: false) }
  }
}

// Removes what's spare, and moves the rest to the output folder. A folder only goes if it's empty.
fn Stage.discard_tree(self, spares: Spares) {
  // A file is only removed if it was the last to be looked at, and was found to be spare.
  claim before io.Folder.remove(_, name, _) {
    last Spares.covers(_, _, entry) returned true and entry.name == name
  }

  tree = @folder.subfolder(tree_name)
  entries = tree.walk("", below => {
    // The user may have made it read-only.
    if file_details.metadata_in(tree, below) is some(found) and found.mode & 0o200 == 0 {
      file_details.set_metadata(tree, below, mode: 0o700)
    }

    true
  })

  var stranded: Refusal? = none
  for entry in reverse entries {
    is_spare = spares.covers(tree, entry)
    if not is_spare {
      @rescue(entry, spares) catch e { stranded = e }
    }

    if entry.stat.kind == :folder {
      _ = tree.remove_folder_if_empty(entry.name, durable: false)
    } else if is_spare {
      tree.remove(entry.name, durable: false)
    }
  }

  if stranded is some(e) { fail e }
  _ = @folder.remove_folder_if_empty(tree_name, durable: false)
}

// Where the name is taken, only a hidden file's untouched copy gives way. Any other file there is
// the user's too, or is one of the settings.
fn Stage.rescue(self, entry: io.Entry, spares: Spares) {
  (path, home) = ("{@name}/{tree_name}/{entry.name}", "{@target}/{entry.name}")
  {
    if entry.stat.kind == :folder { return @parent.make_folders(home) }
    @parent.make_folders(home.cut_last('/').0)
    is_copied = is_hidden_file(entry)
      and @parent.exists(home)
      and spares.covers(@parent.subfolder(@target), entry)
    if not (is_copied and @parent.swap(path, home)) { @parent.rename_new(path, home) }
  } catch _ {
    fail @stranded(path)
  }
}

fn Stage.stranded(self, path: Str) -> Refusal { :stranded(@parent.name_of(path)) }

// What a disk error leaves in the stage, the next run clears.
fn Stage.close(take self) {
  {
    @clear()
    @folder.remove(lock_name, durable: false)
    Stage { parent, name, lock, .. } = take self
    lock.close()
    _ = parent.remove_folder_if_empty(name)
  } catch io.Error(_) {}
}
