// Puts a survey into words for the crew.
import printf
import system { FileTime }
import time
import unicode
import ./examination { Damage }
import ./extras { Survivor }
import ./layout { Layout }
import ./obstacles { Obstacle }
import ./restoration { Refusal, Restoration, RestoredFile }
import ./revisits { Revisit, list_revisits }
import ./survey { Group, Survey }
import ./versions { Version }

const passed_over_examples = 5
const suspects_title = "Check these, as the damage may reach into them:"

// Names and values come from the files, so every line is made safe for a terminal as it's added.
data Page { text: Text = "" }

fn Page.line(edit self, line: Str) { @text.add("{printf.replace_control_chars(line)}\n") }

fn Page.columns(edit self, indent: Str, rows: [List<Text>]) {
  for line in unicode.format_table(rows, []).lines() { @line("{indent}{line}") }
}

fn Page.end_paragraph(edit self) {
  if not @text.is_empty() and not @text.ends_with("\n\n") { @text.push('\n') }
}

pub fn render(survey: Survey) -> Text {
  var page = Page {}
  for group in survey.groups {
    if group.is_sound() {
      page.add_sound_group(group)
    } else {
      page.add_scarred_group(survey.layout, group)
      page.end_paragraph()
    }
  }

  page.add_conclusions(survey)
  page.text
}

// There's a restoration for each of the survey's groups, and `out` is the folder that they're in.
pub fn render_restored(survey: Survey, restorations: [Restoration], out: Str) -> Text {
  var page = Page {}
  for at, group in survey.groups {
    match restorations[at] {
      :restored(file) => page.add_restored_group(survey.layout, group, file)
      :refused(refusal) => page.add_refused_group(survey.layout, group, refusal)
    }
  }

  page.add_conclusions(survey)
  restored = restorations.count(restoration => restoration is :restored(_))
  page.line("Restored {restored.with_noun("group", "groups")} to {out}.")
  page.text
}

fn Page.add_conclusions(edit self, survey: Survey) {
  @end_paragraph()
  @add_revisits(survey)
  @end_paragraph()
  @add_summary(survey)
}

fn Page.add_sound_group(edit self, group: Group) {
  kept = group.versions[group.kept else panic("a sound group has a version to keep")]
  @line("{kept.name}: {condition(kept)}")
}

fn Page.add_scarred_group(edit self, layout: Layout, group: Group) {
  @end_paragraph()
  @line("{group.name}:")
  @columns("  ", group.versions.map(version => {
    [version.name, time_text(version.modified), condition(version)]
  }))

  for obstacle in group.obstacles { @line("  {obstacle_text(obstacle)}") }
  @line("  {advice(group)}")
  @add_survivors("Newer records that can still be read:", layout, group, group.extras.newer)
  @add_survivors("Records that only older versions have:", layout, group, group.extras.older)
  @add_survivors(suspects_title, layout, group, group.suspects)
}

fn Page.add_restored_group(edit self, layout: Layout, group: Group, file: RestoredFile) {
  source = if group.kept is some(kept) { " from {group.versions[kept].name}" } else { "" }
  @line("{file.name}: restored{source}, {file.records.with_noun("record", "records")}")
  @add_survivors("Added:", layout, group, file.added)
  @add_survivors("Held back:", layout, group, file.held_back)
  @add_survivors(suspects_title, layout, group, group.suspects)
}

fn Page.add_refused_group(edit self, layout: Layout, group: Group, refusal: Refusal) {
  if group.is_sound() { @add_sound_group(group) } else { @add_scarred_group(layout, group) }
  @line("  Not restored: {refusal_text(refusal)}.")
  @end_paragraph()
}

fn refusal_text(refusal: Refusal) -> Text {
  match refusal {
    :not_judged => "one of its files couldn't be judged"
    :no_records => "it has no whole version, and no record that can be read"
    :bad_header(:unknown_field(name)) => "no version has a valid header to take `{name}` from"
    :bad_header(:count_out_of_range(records)) => "the header's count can't hold {records}"
    :no_name => "it has no current file, and the first `current` pattern gives it no valid name"
    :leftover => "an interrupted restore left it behind"
  }
}

fn Page.add_survivors(edit self, title: Str, layout: Layout, group: Group, survivors: [Survivor]) {
  if survivors.is_empty() { return }
  @line("  {title}")
  @columns("    ", survivors.map(survivor => {
    values = layout.record.fields.filter_map(field => {
      field.value(survivor.record.bytes).map(value => "{field.name}={value}")
    })

    ["{group.versions[survivor.version].name} at byte {survivor.record.offset}:"] + values
  }))
}

fn time_text(modified: FileTime) -> Text { time.Timestamp.of(modified.moment()).format_fixed(0) }

fn condition(version: Version) -> Text {
  found = version.examination
  records = found.good_records.with_noun("record", "records")
  if found.damage is some(damage) {
    return "{damage_text(damage)}; good for {found.good_size} of {version.size} bytes, {records}"
  }

  match version.doubt {
    none => "whole, {records}"
    some(:may_be_unfinished) => "a twin that may be unfinished, {records}"
    some(:stops_before(older)) => "stops before the older {older} does, {records}"
  }
}

fn damage_text(damage: Damage) -> Text {
  match damage {
    :cut_short => "cut short"
    :zero_tail => "ends in zeros"
    :zeroed_stretch => "has a stretch of zeros"
    :invalid(field) => "has an invalid `{field}`"
    :uncounted_data => "has more than its header counts"
  }
}

fn obstacle_text(obstacle: Obstacle) -> Text { "Couldn't judge {obstacle.name}: {obstacle.reason}" }

fn advice(group: Group) -> Text {
  kept = group.versions[group.kept else return "No version can be recommended."]
  caveat = if group.obstacles.is_empty() {
    ""
  } else {
    ", unless a file that wasn't judged is better"
  }

  if kept.is_whole() { return "Keep {kept.name}{caveat}." }
  portion = "the first {kept.examination.good_size} bytes of {kept.name}"
  "No version is known to be whole. Keep {portion}{caveat}."
}

fn Page.add_revisits(edit self, survey: Survey) {
  revisits = list_revisits(survey)
  if not revisits.is_empty() {
    @line("Collect again from {revisits.size.with_noun("household", "households")}:")
    @columns("  ", revisits.map(revisit => [revisit.household, revisit_reason(revisit)]))
  }

  var untraced = List<List<Text>>()
  for group in survey.groups {
    for loss in untraced_losses(group) { untraced.push([group.name, loss]) }
  }

  if not untraced.is_empty() {
    @end_paragraph()
    @line("Lost with no trace of the household:")
    @columns("  ", untraced)
  } else if revisits.is_empty() and survey.outcome() == :scarred {
    @line("No household's details are known to be lost.")
  }
}

fn untraced_losses(group: Group) -> List<Text> {
  var losses = List<Text>()
  if group.nameless_losses > 0 {
    noun = if group.nameless_losses == 1 { "record" } else { "records" }
    losses.push("at least {group.nameless_losses.text().with_commas()} {noun}")
  }

  for end in group.open_ends {
    name = group.versions[end.version].name
    losses.push("anything that {name} should have had past byte {end.offset}")
  }

  losses
}

fn revisit_reason(revisit: Revisit) -> Text {
  if revisit.lost.is_empty() { return "on the roster, but no record of it could be read" }
  places = revisit.lost.map(place => "{place.file} at byte {place.offset}").join(", ")
  file = revisit.other_record else return "damaged in {places}"
  "damaged in {places}; {file} has another record of it"
}

fn Page.add_summary(edit self, survey: Survey) {
  for obstacle in survey.obstacles { @line(obstacle_text(obstacle)) }
  if not survey.passed_over.is_empty() {
    files = survey.passed_over.size.with_noun("file", "files")
    examples = survey.passed_over.first_items(passed_over_examples).join(", ")
    more = if survey.passed_over.size > passed_over_examples { ", ..." } else { "" }
    @line("Passed over {files} that no pattern fits: {examples}{more}")
  }

  if survey.ignored_files > 0 {
    @line("Ignored {survey.ignored_files.with_noun("file", "files")}.")
  }

  sound = survey.groups.count(group => group.is_sound())
  groups = survey.groups.size.with_noun("group", "groups")
  others = survey.groups.size - sound
  @line(
    "Surveyed {groups} of files: {sound.with_commas()} sound, {others.with_commas()} to look at."
  )
  if survey.outcome() == :incomplete { @line("This survey is incomplete.") }
}
