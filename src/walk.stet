// Walks the crew's folders, and lists the files in them. No link is followed.
import io
import ./layout { Layout }
import ./names { membership }
import ./obstacles { Obstacle, is_noted, obstacle }

// A name that's taken for a file's. If looking it up failed, it may really be a folder's.
pub data FoundFile { name: Text, failed_lookup: Obstacle? = none }

pub data Listing { files: List<FoundFile>, obstacles: List<Obstacle> }

spec fn path_of(folder: [u8], name: [u8]) -> [u8] {
  if folder.size == 0 { name } else { folder + ['/'] + name }
}

spec fn has_path(paths: [Text], path: [u8]) -> Bool {
  any other in paths { other == path }
}

// Whether the path is taken as a file, noted as unreadable, or was itself listed as a folder.
spec fn is_reached(files: [FoundFile], obstacles: [Obstacle], path: [u8]) -> Bool {
  (any file in files { file.name == path })
    or is_noted(obstacles, path)
    or any io.Folder.list_names(_, folder) returned _ { folder == path }
}

spec fn is_no_folder(name: Text) -> Bool {
  any io.Folder.stat(_, path) returned stat { path == name and stat?.kind != :folder }
}

// Returns the paths of all that isn't a folder. A power cut can damage a single inode, and
// `Folder.walk` would then lose the whole folder that it's in, so each name is looked up alone.
pub fn list_files(top: io.Folder, layout: Layout) -> Listing {
  // The walk starts at the top, and no name that any folder lists is dropped.
  claim if succeeds {
    (any io.Folder.list_names(_, folder) returned _ { folder.is_empty() })
      and every io.Folder.list_names(_, folder) returned names {
        every name in names {
          is_reached(result.files, result.obstacles, path_of(folder, name))
        }
      }
  }

  claim if succeeds {
    every io.Folder.list_names(_, folder) failed _ { is_noted(result.obstacles, folder) }
  }

  // No folder is ignored: a name is taken as a file's only once it's been looked up, or is marked.
  claim if succeeds {
    every file in result.files {
      if file.failed_lookup is some(noted) {
        noted.name == file.name
      } else {
        is_no_folder(file.name)
      }
    }
  }

  var files = List<FoundFile>(), obstacles = List<Obstacle>()
  var waiting = paths_below("", top.list_names())
  while waiting.pop() is some(name) {
    invariant every io.Folder.list_names(_, folder) returned names {
      every child in names {
        has_path(waiting, path_of(folder, child))
          or is_reached(files, obstacles, path_of(folder, child))
      }
    }

    stat = top.stat(name) catch error {
      // A version is left for its group to report, since the advice there depends on it.
      if membership(layout.patterns, name) is none {
        obstacles.push(obstacle(name, error))
      } else {
        files.push(FoundFile { name, failed_lookup: obstacle(name, error) })
      }

      continue
    }

    if stat?.kind != :folder {
      files.push(FoundFile { name })
      continue
    }

    children = top.list_names(name) catch error {
      obstacles.push(obstacle(name, error))
      continue
    }

    waiting.append(paths_below(name, children))
  }

  Listing { files, obstacles }
}

fn paths_below(folder: Str, names: [Text]) -> List<Text> {
  claim every name in names { has_path(result, path_of(folder, name)) }

  names.map(name => if folder.is_empty() { name } else { "{folder}/{name}" })
}
