import io
import system { FakeDisk, FakeEnv }
import unix

// A command line is the only way to make a `cli.File`.
data Arguments { out: cli.File }

Arguments is cli.Cli { out as "OUT" }

with Env = FakeEnv { trusts_arguments: true }, Process = unix.FakeProcess.new()
with Fs, Disk, FileInfo, FileControl = FakeDisk.new()

test "the library builds OUT in the folder that a failed restore takes it back to" {
  io.make_folders("east")
  Env.arguments = [each("out", "east/out", "east/out/")]
  out = cli.read<Arguments>("test").out
  stage = staging_folder(out)
  expect is_leftover("{stage}") and not io.exists(stage)
  file_trees.save_tree_with(out.path(), system.TreeOptions { max_total_bytes: 0 }, _ => {
    expect io.exists(stage)
  })
}
