import file_details
import system { FakeDisk }
import ./testing/disk { append_in_new_run }

with Fs, Disk, FileInfo, FileControl = FakeDisk.new()

test "an append doesn't show in a backup that was made by a hard link" {
  root = io.Folder.open_or_create("data")
  io.save("data/log", "0")
  file_details.make_hard_link("data/log", "backup")
  append_in_new_run(root, "log", "1")
  expect io.read("data/log") == "01" and io.read("backup") == "0"
}

test "two linked names each get just their own appends" {
  root = io.Folder.open_or_create("data")
  io.save("data/log", "")
  file_details.make_hard_link("data/log", "data/other")
  var marks = Marks.new()
  for (file, bytes) in [("log", "1"), ("other", "2"), ("log", "3")] {
    append(root, edit marks, file, bytes)
  }

  expect io.read("data/log") == "13" and io.read("data/other") == "2"
}
