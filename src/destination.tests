import system { FakeDisk }
import ./restoration { RestoredFile }

test "only a folder with just the restored files is taken for this run's"
    with Fs, Disk, FileInfo, FileControl = FakeDisk.new() {
  file = RestoredFile { name: "east/a.dat", bytes: [1], records: 1, added: [], held_back: [] }
  restorations: List<Restoration> = [:refused(:no_records), :restored(file)]
  Fs.files["ours/east/a.dat"] = [1]
  Fs.files["changed/east/a.dat"] = [2]
  Fs.files["other/b.dat"] = [1]
  Fs.files["more/east/a.dat"] = [1]
  Fs.files["more/notes.txt"] = []
  expect holds_just("ours", restorations)
  expect not holds_just("changed", restorations) and not holds_just("other", restorations)
  expect not holds_just("more", restorations) and not holds_just("gone", restorations)
  expect not holds_just("more/notes.txt", restorations)
}
