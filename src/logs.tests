// An append ignores locks, and lasts whatever else happens to its log.
import io
import sim
import system { FakeDisk }
import tasks
import server/scenarios { main_host, power_loss, read_file, read_file_bytes }
import ./changes { Kind }
import ./storage { Report }
import ./testing/disk { store }
import ./testing/neighbor { Action }
import ./testing/safety { replay }
import ./testing/samples { write }
import ./testing/tool { with_tool }

test "a reader's lock on a log holds up no save"
    with Fs, Disk, FileInfo, FileControl = FakeDisk.new() {
  Fs.files["data/log"] = copy "1".bytes
  reader = io.open("data/log")
  reader.lock(shared: true)
  report = tasks.uncanceled(1s, () => store([write(:append, "log", "2")]))
  expect report == Report { durable: [0] } and Fs.files["data/log"] == "12"
  reader.unlock()
}

test "no kind of lock on a file delays or fails any kind of write to it"
    with Fs, Disk, FileInfo, FileControl = FakeDisk.new() {
  Fs.files["data/a"] = copy "1".bytes

  // A run that isn't closed leaves a mark, so the next one copies the file.
  if each(false, true) { _ = store([write(:append, "a", "")]) }

  other = io.open_to_write("data/a")
  mode: system.Lock = each(:shared, :exclusive)
  if each(false, true) {
    other.lock(shared: mode is :shared)
  } else {
    expect Disk.lock(other.handle, 0, 100, mode) is :done
  }

  (kind, contents) = each((Kind.append, "12"), (Kind.replace, "2"))
  report = tasks.uncanceled(1s, () => store([write(kind, "a", "2"), write(:append, "b", "3")]))
  expect report == Report { durable: [0, 1] }
  other.close()
  Disk.restart(0)
  expect Fs.files["data/a"] == contents and Fs.files["data/b"] == "3"
}

test "an append lasts, though the last run could neither sync its own nor cut it off"
    with scenarios {
  faults = "error(Disk.sync_yielding, 2, failed(other)), error(Disk.size, 2, failed(other))"
  with_tool(() => {
    first = [samples.request("+a1")]
    expect simulate(except: [:power_loss], replay: faults, () => replay(first)).is_empty()
    main_host().edit_disk(disk => disk.lose_added_bytes())
    expect replay([samples.request("+a2")]) == ["a2"]
    power_loss()
    expect read_file_bytes("data/a") == "a1a2"
  })
}

test "an acknowledged append lasts, whenever another program adds to its log or moves it"
    with scenarios {
  (action, operation) = (each(Action.append, :move), each(1..=50))
  with_tool(files: [("data/l", "0")], () => {
    (acknowledged, other) = sim.pause_at_file_operation(
      operation,
      1m,
      () => replay([samples.request("+l1")]),
      _ => {
        neighbor.run(action, "data/l")
        if action is :append { neighbor.run(:sync, "data/l") }
        true
      },
    )

    power_loss()
    if operation == 50 { expect other is none }  // So no operation was left out.
    contents = (read_file("data/l.1") else "") + (read_file("data/l") else "")
    if action is :append and other is not none {
      expect acknowledged == ["l1"] and contents is "0+l1" | "0l1+"
    } else {
      expect acknowledged.is_empty() or contents == "0l1"
    }
  })
}
