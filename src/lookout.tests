import system { Disks, FakeDisk }
import unix { FakeWatch }
import ./inputs

with Fs, Disk, FileInfo, FileControl, Disks = FakeDisk.new(), Watch = FakeWatch.new()

// This is all that shows an undone edit on a disk with coarse times.
test "a write to an input is reported if it came before the stop" {
  io.make_folders("d")
  for name in ["in", "other"] { io.save("d/{name}", "old") }
  paths: List<Text> = ["d/in"]
  watch = start(paths, inputs.survey(paths), "home") else panic("there are watches to spare")

  (name, is_in_time) = (each("in", "other"), each(true, false))
  if not is_in_time { watch.stop() }
  io.open_to_write("d/{name}").write_at(0, "old")
  if is_in_time { watch.stop() }
  expect watch.first_disturbed() == if name == "in" and is_in_time { "d/in" } else { none }
}
