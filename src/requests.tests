// How a request is read, which lines are bad, and what a run does at a bad one.
import server/scenarios { read_file, run_command }
import ./changes { Change }
import ./testing/printed
import ./testing/samples
import ./testing/tool { expect_run, files_on_disk, with_tool }

const first = `{"id":"a","file":"f","replace":"x","at_ms":10,"wait_ms":5}`

// Parses the line that follows `first`.
fn second(source: [u8], now: Duration = 0s) -> Request {
  var parser = Parser.new()
  _ = parser.parse(first, 0s)
  parser.parse(source, now)
}

fn refusal(source: Str) -> Text {
  _ = second(source) catch e { return e.reason }
  "accepted"
}

const full =
  `{"id":"b","file":"d/g","append":"AP8=","base64":true,"at_ms":20,"wait_ms":7,"after":["a"]}`

test "every field is read" {
  change = Change { kind: :append, bytes: [0, 255] }
  expect second(full)
    == Request { id: "b", file: "d/g", change, arrival: 20ms, wait: 7ms, after: ["a"] }
  expect second(full).deadline() == 27ms
}

test "a request with no time arrives now, but never before the previous one" {
  untimed = full.replace(`"at_ms":20,`, "")
  expect second(untimed, 1s).arrival == 1s
  expect second(untimed, 0s).arrival == 10ms
}

test "a request depends only on earlier ones" {
  expect refusal(full.replace(`["a"]`, `["a","b"]`)) == `no earlier request has the id "b"`
  expect refusal(first) == "an earlier request has this id"
  expect refusal(full.replace("after", "afetr")).contains("afetr")
}

test "time never runs backward" {
  expect refusal(full.replace(":20", ":10")) == "accepted"
  expect refusal(full.replace(":20", ":9")) == "at_ms is before the previous request's arrival"
  expect refusal(full.replace(":20", ":-1")) == "at_ms can't be negative"
  expect refusal(full.replace(":7", ":-1")) == "wait_ms can't be negative"
  expect refusal(full.replace(":7", ":9223372036854775807")).contains("wait_ms")
}

test "an id can't forge a line of output" {
  id = each(`""`, `"b c"`, `"b\nack"`, `"\u001b"`)
  expect refusal(full.replace(`"b"`, id)) == "an id has to be one word"
}

test "a path can't leave the folder, or spell a file in a second way" {
  path = each("", "/g", "../g", "d/../g", "./g", "d//g", "g/", `g\u0000`)
  expect refusal(full.replace("d/g", path)).starts_with("file has to be a plain relative path")
}

expect refusal(full.replace("d/g", ".g.af63da4c8601e926.saving~")).contains("reserved")

test "a request has one change" {
  expect refusal(full.replace(`"append":"AP8=",`, "")) == "give either replace or append"
  expect refusal(full.replace(`"base64":true`, `"replace":""`)) == "give either replace or append"
  expect refusal(full.replace("AP8=", "!")) == "the contents aren't base64"
}

test "a damaged line is read or refused, with no panic" (position: u8, byte: u8) {
  var source = copy full.bytes
  source[Int(position) % source.size] = byte
  request = second(source) catch _ { return }
  expect 10ms <= request.arrival <= request.deadline()
}

// Parses a line in the run after the one that saved `first`.
fn resumed(source: Str) -> Request {
  var earlier = Parser.new(Map())
  digest = earlier.parse(first, 0s).digest else panic("a run that resumes makes digests")
  var parser = Parser.new(Map.of_pairs([("a", digest)]))
  parser.parse(source, 0s)
}

test "a repeat may change its times, its needs and its encoding" {
  (from, to) = each((":10", ":0"), (":5", `:9,"after":["a"]`), (`"x"`, `"eA==","base64":true`))
  expect resumed(first.replace(from, to)).digest == resumed(first).digest
}

test "a repeat can't change its file, its kind or its contents" {
  (from, to) = each(
    (`"f"`, `"g"`),
    ("replace", "append"),
    (`"x"`, `"y"`),
    (`"f","replace":"x"`, `"fx","replace":""`),
  )
  expect resumed(first.replace(from, to)) fails Invalid {
    reason: "it differs from the saved request with this id",
  }
}

test "a repeat's times and needs are checked as usual" {
  (from, to) = each((":10", ":-1"), (":5", ":-1"), (":5", `:5,"after":["z"]`))
  expect resumed(first.replace(from, to)) fails Invalid { .. }
}

expect resumed(full).after == ["a"]

test "a bad line ends the input, and what came before it is saved" with scenarios {
  with_tool(() => {
    replay = run_command("replay data", input: "\n" + samples.trace(["+a1", "+a2 x", "+a3"]))
    expect replay.exit_code == 1
    expect replay.stderr == "lull: line 3: no earlier request has the id \"x\"\n"
    expect printed.acknowledged(replay.stdout) == ["a1"] and read_file("data/a") == "a1"
  })
}

test "a path that leaves the folder is a bad line, and blank lines count toward its number"
    with scenarios {
  trace = [
    `{"id":"a","file":"log","append":"é\n","wait_ms":1000}`,
    "",
    `{"id":"b","file":"../log","append":"x","wait_ms":1000}`,
    `{"id":"c","file":"log","append":"y","wait_ms":1000}`,
  ]

  expected = """
    burst at 0s: 1 request in 1 write
      stage 1: append "log", 3 bytes, for a
    ack a
              scheduled   immediate
    wakeups           1           1
    writes            1           1
    bytes             3           3
    """
  with_tool(() => {
    expect_run("replay data", trace, expected, exit_code: 1, error: "line 3")
    expect read_file("data/log") == "é\n" and files_on_disk() == ["data/log"]
  })
}

test "what follows a bad line isn't remembered" with scenarios {
  with_tool(() => {
    expect_run(
      "--resume replay data",
      [
        `{"id":"a","file":"log","append":"x","wait_ms":1000}`,
        "oops",
        `{"id":"b","file":"log","append":"y","wait_ms":1000}`,
      ],
      """
        burst at 0s: 1 request in 1 write
          stage 1: append "log", 1 byte, for a
        ack a
                  scheduled   immediate
        wakeups           1           1
        writes            1           1
        bytes             1           1
        """,
      exit_code: 1,
      error: "line 2",
    )

    expect_run(
      "--resume replay data",
      [
        `{"id":"a","file":"log","append":"x","wait_ms":1000}`,
        `{"id":"b","file":"log","append":"y","wait_ms":1000}`,
      ],
      """
        ack a already saved
        burst at 0s: 1 request in 1 write
          stage 1: append "log", 1 byte, for b
        ack b
                  scheduled   immediate
        wakeups           1           1
        writes            1           1
        bytes             1           1
        """,
    )
  })
}
