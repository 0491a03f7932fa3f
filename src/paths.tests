test split_path {
  "a"     => ("", "a")
  "a/b/c" => ("a/b", "c")
}

expect folders_above(["a/b/c", "a/d", "e"]) == ["", "a", "a/b"]
