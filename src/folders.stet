// Surveys a crew's folder: lists its files, leaves out the strays, and groups and reads the rest.
import io
import ./grouping { Member, group_files }
import ./layout { Layout }
import ./names { membership }
import ./reading { is_judged_or_noted, read_groups, was_read }
import ./strays { Selection, is_ignored_group, is_stray, select_files, strays_among }
import ./survey { Group, Survey }
import ./walk { FoundFile, list_files }

// Whether the file is judged or noted in its own group, or else fits no pattern and is passed over.
spec fn accounts_for(survey: Survey, name: Text) -> Bool {
  found = membership(survey.layout.patterns, name) else return survey.passed_over.has(name)
  any group in survey.groups {
    group.name == found.group and is_judged_or_noted(group, Member { name, role: found.role })
  }
}

spec fn is_of_surveyed_group(survey: Survey, name: Text) -> Bool {
  found = membership(survey.layout.patterns, name) else return false
  any group in survey.groups { group.name == found.group }
}

// Whether none of the group's files is a stray, be it judged or noted.
spec fn has_no_stray(layout: Layout, files: [FoundFile], group: Group) -> Bool {
  (every version in group.versions { not is_stray(layout, files, version.name) })
    and every noted in group.obstacles { not is_stray(layout, files, noted.name) }
}

pub fn survey_folder(layout: Layout, roster: [Text], path: Path) -> Survey {
  claim if succeeds {
    identical(result.layout, layout)
      and result.roster == roster
      and every group in result.groups { identical(group.layout, layout) }
  }

  // No file that was found is dropped unless it's ignored.
  claim if succeeds {
    any list_files(_, _) returned listing {
      every file in listing.files {
        is_stray(layout, listing.files, file.name) or accounts_for(result, file.name)
      }
    }
  }

  // Nor is any folder that couldn't be searched, or any stray that may be a folder.
  claim if succeeds {
    any list_files(_, _) returned listing {
      result.obstacles
        == listing.obstacles
          + strays_among(layout, listing.files).filter_map(file => file.failed_lookup)
    }
  }

  // No group is surveyed in part, so the rules on a group's versions hold of all its files.
  claim if succeeds {
    any list_files(_, _) returned listing {
      every file in listing.files {
        if is_of_surveyed_group(result, file.name) { accounts_for(result, file.name) }
      }
    }
  }

  // Every version that's judged holds what was read from its own file.
  claim if succeeds {
    every group in result.groups {
      every version in group.versions { was_read(version.name, version.file) }
    }
  }

  // Rule 12. A stray is only counted. Losses and restored records all come from a group's versions.
  claim if succeeds {
    any list_files(_, _) returned listing {
      (every group in result.groups { has_no_stray(layout, listing.files, group) })
        and (every name in result.passed_over { not is_stray(layout, listing.files, name) })
        and result.ignored_files
          == strays_among(layout, listing.files).count(file => file.failed_lookup is none)
    }
  }

  top = io.Folder.open_to_read(path)
  listing = list_files(top, layout)
  Selection { to_survey, possible_folders, ignored_files } = select_files(layout, listing.files)
  (members, passed_over) = group_files(layout, to_survey)
  groups = read_groups(layout, top, members)
  prove every group in groups { has_no_stray(layout, listing.files, group) }
  prove every group in groups { not is_ignored_group(layout, listing.files, group.name) }

  obstacles = listing.obstacles + possible_folders
  survey = Survey { layout, roster, groups, obstacles, passed_over, ignored_files }
  prove every name in to_survey { accounts_for(survey, name) }
  survey
}
