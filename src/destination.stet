// Writes the restored files to OUT, a new folder that appears complete or not at all.
import cli
import error
import file_trees
import io
import system
import ./restoration { Restoration, is_leftover }

// OUT can't be used, and nothing has been written.
pub data Unusable { reason: Text }

pub data WriteFailed { reason: Text }

// A missing parent is left for `save` to find, as the limits don't let the program look above OUT.
pub fn check(out: cli.File, folder: cli.File) {
  if io.exists(out.path()) { fail already_exists(out) }
  if io.is_within(out.path(), folder.path()) {
    fail Unusable { reason: "{out.text()}: it's inside {folder.text()}, which is being surveyed" }
  }

  // Saving OUT would remove such a folder, if a restore to OUT left it.
  if is_leftover(io.real_path(folder.path())) {
    fail Unusable { reason: "{folder.text()}: an interrupted restore left it behind" }
  }
}

fn already_exists(out: cli.File) -> Unusable {
  Unusable { reason: "{out.text()}: it already exists" }
}

// OUT is on the disk when this returns.
pub fn save(out: cli.File, restorations: [Restoration]) {
  // The default limits are meant for archives, and any path that was surveyed has to fit.
  options = system.TreeOptions {
    max_total_bytes: Size.largest(),
    max_entries: Size.largest(),
    max_name_bytes: Size.largest(),
    max_depth: Size.largest(),
    allow_control_chars: true,
    mode: 0o666,
  }

  var has_begun = false
  file_trees.save_tree_with(out.path(), options, tree => {
    has_begun = true
    for restoration in restorations {
      if restoration is :restored(file) { tree.add_file(file.name, add => add(file.bytes)) }
    }
  }) catch failure {
    if not has_begun { refuse_unusable(out, failure) }
    fail WriteFailed { reason: failure.operator_message() }
  }
}

fn refuse_unusable(out: cli.File, failure: error.Error) {
  match failure.code {
    "exists" => fail already_exists(out)
    "missing" | "not_folder" => fail Unusable { reason: "{out.text()}: it has no parent folder" }
    else => {}
  }
}
