// Writes the restored files to OUT, a new folder that appears complete or not at all.
import cli
import error
import file_trees
import io
import system
import ./restoration { Restoration }
import ./staging { is_leftover, staging_folder }

// OUT can't be used, and nothing has been written.
pub data Unusable { reason: Text }

pub data WriteFailed { reason: Text }

// A missing parent is left for `save` to find, as the limits don't let the program look above OUT.
pub fn check(out: cli.File, folder: cli.File) {
  if io.exists(out.path()) { fail already_exists(out) }
  if io.is_within(out.path(), folder.path()) {
    fail Unusable { reason: "{out.text()}: it's inside {folder.text()}, which is being surveyed" }
  }

  // Saving OUT would remove such a folder, if a restore to OUT left it.
  if is_leftover(io.real_path(folder.path())) {
    fail Unusable { reason: "{folder.text()}: an interrupted restore left it behind" }
  }
}

fn already_exists(out: cli.File) -> Unusable {
  Unusable { reason: "{out.text()}: it already exists" }
}

// OUT is on the disk when this returns.
pub fn save(out: cli.File, restorations: [Restoration]) {
  claim before file_trees.save_tree_with(path, options, _) {
    path.display() == out.path().display()
      and options.durable
      and not options.replace_target
      and not options.allow_empty_target
  }

  claim if succeeds { file_trees.save_tree_with returned _ }

  // The default limits are meant for archives, and any path that was surveyed has to fit.
  options = system.TreeOptions {
    max_total_bytes: Size.largest(),
    max_entries: Size.largest(),
    max_name_bytes: Size.largest(),
    max_depth: Size.largest(),
    allow_control_chars: true,
    mode: 0o666,
  }

  var has_begun = false
  file_trees.save_tree_with(out.path(), options, tree => {
    has_begun = true
    for restoration in restorations {
      if restoration is :restored(file) { tree.add_file(file.name, add => add(file.bytes)) }
    }
  }) catch failure {
    if not has_begun { refuse_unusable(out, failure) }
    reason = failure.operator_message()

    // The last sync comes after OUT has its name, so it may be there, and yet not be on the disk.
    if has_begun and not failure.had_no_effect() {
      withdraw(out, restorations) catch stuck {
        fail WriteFailed {
          reason: "{reason}; don't rely on anything left there: {stuck.unquoted()}",
        }
      }
    }

    fail WriteFailed { reason }
  }
}

// Removing OUT in place would leave a part of it at a power cut. So it first goes back to the
// private folder that it was built in.
fn withdraw(out: cli.File, restorations: [Restoration]) {
  stat = io.stat_no_follow(out.path()) else return
  if not holds_just(out.path(), restorations) { return }
  stage = staging_folder(out)
  withdrawn: Path = "{stage}/withdrawn-{stat.inode}"  // An earlier one may still be there.
  io.make_private_folders(stage, durable: false)
  io.rename(out.path(), withdrawn, durable: false)

  // OUT is gone, so the rest only tidies up. Its files have to stay until that's on the disk.
  {
    io.sync(stage)
    io.sync_parent(out.path())
    io.remove_tree(withdrawn, durable: false)
    _ = io.remove_folder_if_empty(stage, durable: false)
  } catch _ {}
}

// Someone else may have made a folder of that name meanwhile, and theirs mustn't be touched.
fn holds_just(path: Path, restorations: [Restoration]) -> Bool {
  if io.stat_no_follow(path)?.kind != :folder { return false }
  folder = io.Folder.open_to_read(path)
  files = folder.walk(enter: _ => true).count(entry => entry.stat.kind != :folder)
  files == restorations.count(restoration => restoration is :restored(_))
    and restorations.all(restoration => {
      :restored(file) = restoration else return true
      folder.exists(file.name) and folder.read(file.name) == file.bytes
    })
}

fn refuse_unusable(out: cli.File, failure: error.Error) {
  match failure.code {
    "exists" => fail already_exists(out)
    "missing" | "not_folder" => fail Unusable { reason: "{out.text()}: it has no parent folder" }
    else => {}
  }
}
