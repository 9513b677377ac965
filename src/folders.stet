// Surveys a crew's folder: lists its files, leaves out the strays, and groups and reads the rest.
import io
import ./grouping { Member, group_files }
import ./layout { Layout }
import ./names { membership }
import ./reading { is_judged_or_noted, read_groups, was_read }
import ./strays { find_strays, is_ignored_group, is_stray }
import ./survey { Group, Survey }
import ./walk { list_files }

// Whether the file is judged or noted in its own group, or else fits no pattern and is passed over.
spec fn accounts_for(survey: Survey, name: Text) -> Bool {
  found = membership(survey.layout.patterns, name) else return survey.passed_over.has(name)
  any group in survey.groups {
    group.name == found.group and is_judged_or_noted(group, Member { name, role: found.role })
  }
}

spec fn is_of_surveyed_group(survey: Survey, name: Text) -> Bool {
  found = membership(survey.layout.patterns, name) else return false
  any group in survey.groups { group.name == found.group }
}

// Whether none of the group's files is a stray, be it judged or noted.
spec fn has_no_stray(layout: Layout, files: [Text], group: Group) -> Bool {
  (every version in group.versions { not is_stray(layout, files, version.name) })
    and every noted in group.obstacles { not is_stray(layout, files, noted.name) }
}

pub fn survey_folder(layout: Layout, roster: [Text], path: Path) -> Survey {
  claim if succeeds {
    identical(result.layout, layout)
      and result.roster == roster
      and every group in result.groups { identical(group.layout, layout) }
  }

  // No file that was found is dropped unless it's ignored.
  claim if succeeds {
    any list_files(_, _) returned listing {
      every name in listing.files {
        is_stray(layout, listing.files, name) or accounts_for(result, name)
      }
    }
  }

  // Nor is any folder that couldn't be searched, or any stray that may be a folder.
  claim if succeeds {
    any list_files(_, _) returned listing {
      result.obstacles
        == listing.obstacles
          + listing.unconfirmed.filter(noted => is_stray(layout, listing.files, noted.name))
    }
  }

  // No group is surveyed in part, so the rules on a group's versions hold of all its files.
  claim if succeeds {
    any list_files(_, _) returned listing {
      every name in listing.files {
        if is_of_surveyed_group(result, name) { accounts_for(result, name) }
      }
    }
  }

  // Every version that's judged holds what was read from its own file.
  claim if succeeds {
    every group in result.groups {
      every version in group.versions { was_read(version.name, version.file) }
    }
  }

  // Rule 12. A stray is only counted. Losses and restored records all come from a group's versions.
  claim if succeeds {
    any list_files(_, _) returned listing {
      (every group in result.groups { has_no_stray(layout, listing.files, group) })
        and (every name in result.passed_over { not is_stray(layout, listing.files, name) })
        and result.ignored_files
          == listing.files.count(name => is_stray(layout, listing.files, name))
            - listing.unconfirmed.count(noted => is_stray(layout, listing.files, noted.name))
    }
  }

  top = io.Folder.open_to_read(path)
  listing = list_files(top, layout)
  strays = find_strays(layout, listing.files)
  files = listing.files.filter(name => not strays.has(name))
  (members, passed_over) = group_files(layout, files)
  groups = read_groups(layout, top, members)
  prove every name in files { not is_stray(layout, listing.files, name) }
  prove every group in groups { has_no_stray(layout, listing.files, group) }
  prove every group in groups { not is_ignored_group(layout, listing.files, group.name) }
  prove listing.files.size - files.size
    == listing.files.count(name => is_stray(layout, listing.files, name))

  // A folder is never ignored, so a stray that may be one is noted, and isn't counted.
  doubtful = listing.unconfirmed.filter(noted => strays.has(noted.name))
  proof filter_same(
    listing.unconfirmed,
    noted => strays.has(noted.name),
    noted => is_stray(layout, listing.files, noted.name),
  )

  ignored_files = listing.files.size - files.size - doubtful.size
  obstacles = listing.obstacles + doubtful
  survey = Survey { layout, roster, groups, obstacles, passed_over, ignored_files }
  prove every name in files { accounts_for(survey, name) }
  survey
}
