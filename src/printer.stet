// Prints from a task of its own, so that a client that's slow to read can't hold up a save.
import io
import queue
import system
import tasks

// Gives `work` a function that prints a line and never waits. Returns once every line is printed,
// with the error if output was lost.
pub fn with_printer(work: fn(fn(Str))) -> io.Error? {
  queue.Queue<Text>.new(system.no_limit).with_handle(lines => {
    (_, error) = tasks.all(
      () => {
        // The queue only refuses a line after output has failed.
        work(line => { _ = queue.try_put(lines, "{line}\n") })
        queue.close(lines)
      },
      () => tasks.uncanceled(forever, () => print_all(lines)),
    )
    error
  })
}

fn print_all(lines: fn(take queue.Request<Text>) -> queue.Response<Text>) -> io.Error? {
  while queue.pop_many(lines, 1024) is :ok(batch) {
    io.write_stdout(batch.join("")) catch e {
      queue.close(lines)
      return e
    }
  }

  none
}
