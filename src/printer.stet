// Prints from a task of its own, so that a client that's slow to read can't hold up a save.
import io
import queue
import system
import tasks

// A pipe takes this much in one piece, so a message that shares it can't land inside a short line.
const atomic_bytes = 4096

// Gives `work` two functions. The first prints a line and never waits. Unless it fails, it has to
// call the second, which waits until every line is printed, and returns the error if any was lost.
pub fn with_printer<R: Owned, E>(
  work: fn(concurrent fn(Str), concurrent fn() -> io.Error?) -> R fails E,
) -> R {
  queue.Queue<Text>.new(system.no_limit).with_handle(lines => {
    queue.Queue<io.Error>.new(1).with_handle(errors => {
      tasks.all(
        () => {
          // The queue only refuses a line after output has failed.
          work(
            line => { _ = queue.try_put(lines, "{line}\n") },
            () => {
              queue.close(lines)
              if queue.pop(errors) is :ok(error) { error } else { none }
            },
          ) catch e {
            queue.close(lines)
            fail e
          }
        },
        () => tasks.uncanceled(forever, () => {
          print_all(lines) catch e { _ = queue.try_put(errors, e) }
          queue.close(lines)
          queue.close(errors)
        }),
      ).0
    })
  })
}

fn print_all(lines: fn(take queue.Request<Text>) -> queue.Response<Text>) {
  while queue.pop_many(lines, 1024) is :ok(batch) {
    var piece = ""
    for line in batch {
      if piece.size + line.size > atomic_bytes { io.write_stdout(replace(edit piece, "")) }
      piece.add(line)
    }

    io.write_stdout(piece)
  }
}
