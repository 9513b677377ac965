// All that the program knows of the private folder, beside OUT, where `file_trees` builds it.
import cli
import file_trees

// The library documents this name, but has no call that gives it, so a test checks that it's still
// right. The limits allow the folder along with OUT. `stet check` can't tell that, and so it warns
// where the path is used, as README.md says.
pub fn staging_folder(out: cli.File) -> Path {
  name = out.path().name() else panic("a folder that was saved has a name")
  "{out.setting().parent_folder()}/.partial-tree-of-{name}"
}

// Returns whether the path is in what an interrupted restore left behind.
pub fn is_leftover(path: Str) -> Bool {
  path.split('/').any(name => file_trees.is_unfinished(name))
}
