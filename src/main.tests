// These tests, and those in end_to_end/, run the real main on a simulated machine.
import server/scenarios { run_command, write_file }
import ./samples { checked_text, plain_text, wire_text }
import ./end_to_end/machine { refused, write_files }

pub fn with_tool(scene: fn()) {
  files: List<(Str, [u8])> = [
    ("checked", checked_text.bytes),
    ("plain", plain_text.bytes),
    ("wire", wire_text.bytes),
  ]
  scenarios.run(main, autostart: false, files: files, scene)
}

test "a survey that can't start says why" with scenarios {
  with_tool(() => {
    write_files([("photo.jpg", [])])
    write_file("typo", "current *.dat\nrecord\nhome")
    expect run_command("checked crew") == refused("crew: no file fits the layout's patterns")
    expect run_command("checked gone") == refused("gone: no such file or folder")
    expect run_command("gone crew") == refused("gone: no such file or folder")
    expect run_command("typo crew") == refused("typo:3: the line ends too soon after `home`")
    write_file("blank", "")
    expect run_command("blank crew")
      == refused("blank: no field of the record is marked `household`")
    write_file("numbered", "current *.dat\nrecord\nhome u8 household")
    expect run_command("numbered crew --roster typo")
      == refused("typo:1: expected a household's number")
    expect run_command("checked").exit_code == 2
  })
}
