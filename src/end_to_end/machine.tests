// Helpers that put files on the simulated machine, and look at what a run of the program did.
import server/scenarios { CommandResult, main_host, run_command }

// Each file is written a minute after the one before, from 08:01.
pub fn write_files(files: [(Str, List<u8>)]) {
  for index, file in files {
    main_host().edit_disk(disk => {
      disk.time = (1_799_136_060 + index * 60) * 1_000_000_000
      disk.write_file("crew/{file.0}", file.1)
    })
  }
}

pub fn printed(exit_code: Int, lines: Str) -> CommandResult {
  CommandResult { exit_code, stdout: "{lines}\n" }
}

pub fn refused(message: Str) -> CommandResult {
  CommandResult { exit_code: 2, stderr: "powercut: {message}\n" }
}

// Returns the files whose paths start with the prefix, by the rest of their paths.
pub fn files_at(prefix: Str) -> Map<Text, List<u8>> {
  var found = Map<Text, List<u8>>()
  for path, bytes in main_host().edit_disk(disk => copy disk.files) {
    if path.strip_prefix(prefix) is some(rest) { found[rest] = bytes }
  }

  found
}

pub fn has_out() -> Bool { main_host().edit_disk(disk => disk.is_folder("out")) }

// Runs a restore to out, and checks that it writes just these files and changes no other.
pub fn restore_writing(command: Str, expected: [(Str, List<u8>)]) -> CommandResult {
  var files = files_at("")
  for (name, bytes) in expected { files["out/{name}"] = bytes }
  run = run_command("{command} --restore out")
  expect files_at("") == files
  run
}

// Runs the command once for each of its calls to the disk, with that call failing, and last of all
// with none failing. No run may change a file.
pub fn fail_each_disk_call(command: Str) -> List<CommandResult> {
  files = files_at("")
  var runs = List<CommandResult>()
  for calls_before in 0..1000 {
    main_host().edit_disk(disk => { disk.failing_calls = [calls_before] })
    runs.push(run_command(command))
    expect files_at("") == files

    // Every call has had its turn once a run ends with the failure still to come.
    to_come = main_host().edit_disk(disk => replace(edit disk.failing_calls, []))
    if not to_come.is_empty() { return runs }
  }

  panic("the command makes over 1,000 calls to the disk")
}
