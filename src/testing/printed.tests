// Takes the program's standard output apart.
import time

// A line such as `  stage 1: append "log", 4 bytes, for a b`.
pub data StageLine { stage: Int, action: Text, size: Int, ids: List<Text> }

// A line such as `burst at 2s: 2 requests in 1 write`, and the stage lines that follow it.
pub data Burst { start: Duration, request_count: Int, writes: List<StageLine> = [] }

// The number that this text begins with, as in "1,000 bytes".
fn leading_number(text: Str) -> Int? { text.cut(' ').0.replace(",", "").to_int() }

pub fn stage_line(line: Str) -> StageLine? {
  (stage, some(write)) = (try line.strip_prefix("  stage ")).cut_text(": ") else return none
  StageLine {
    stage: try stage.to_int(),
    action: write.cut(' ').0,
    size: try leading_number(try write.cut_text(`", `).1),
    ids: (try write.cut_text(", for ").1).words().map(id => "{id}"),
  }
}

fn burst_line(line: Str) -> Burst? {
  (start, some(counts)) = (try line.strip_prefix("burst at ")).cut_text(": ") else return none
  Burst {
    start: time.parse_duration(start) else panic("a burst has a time"),
    request_count: leading_number(counts) else panic("a burst has a count"),
  }
}

pub fn bursts(output: Str) -> List<Burst> {
  var found = List<Burst>()
  for line in output.lines() {
    if burst_line(line) is some(burst) { found.push(burst) }
    if stage_line(line) is some(write) { found[found.size - 1].writes.push(write) }
  }

  found
}

pub fn writes(output: Str) -> List<StageLine> {
  output.lines().filter_map(line => stage_line(line))
}

pub fn acknowledged(output: Str) -> List<Text> {
  output.lines().filter_map(line => "{(try line.strip_prefix("ack ")).cut(' ').0}")
}

// The scheduled and the immediate figure, in one row of the comparison.
pub fn compared(output: Str, title: Str) -> List<Int> {
  row = output.lines().first_where(line => line.starts_with(title)) else return []
  row.words().filter_map(word => word.to_int())
}
