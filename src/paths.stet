// Takes apart a request's path, which is plain and relative to the run's folder.

// A file's folder, which is "" for the root, and its name.
pub fn split_path(file: Str) -> (Str, Str) {
  (folder, some(name)) = file.cut_last('/') else return ("", file)
  (folder, name)
}

// Each folder on the way to any of these files, from the root down.
pub fn folders_above(files: [Text]) -> List<Text> {
  var folders = Set<Text>()
  folders.add("")
  for file in files {
    for at, byte in file.bytes {
      if byte == '/' { folders.add(file[..at]) }
    }
  }

  folders.keys()
}
