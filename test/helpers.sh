# What the scripts share. It has no #! line, so it isn't run as one of them.

# Waits up to 20 seconds for a shell command to succeed. A second argument is the pause between tries.
eventually() { timeout 20 sh -c "until $1; do sleep ${2:-0.05}; done"; }

# Prints a trace of $1 rounds. Round n saves n in state, then in the log, and then in the index. Given
# $2, one round in that many also waits for the previous index, which makes a cycle among the files.
chained_trace() {
  awk -v rounds="$1" -v cycle="${2:-0}" 'BEGIN {
    line = "{\"id\":\"%s\",\"at_ms\":%d,\"wait_ms\":120,\"file\":\"%s\",\"%s\":\"%d\\n\",\"after\":[%s]}\n"
    for (n = 1; n <= rounds; n++) {
      after = cycle && n % cycle == 0 ? "\"index" (n - 1) "\"" : ""
      printf line, "state" n, n, "state", "replace", n, after
      printf line, "log" n, n, "log", "append", n, "\"state" n "\""
      printf line, "index" n, n, "sub/index", "replace", n, "\"log" n "\""
    }
  }'
}
