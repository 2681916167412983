// A worker has its folder to itself, and never writes in another.
import file_details
import io
import server/scenarios {
  HostProcess, read_file, read_file_bytes, run_command, start_command, write_file,
}
import ../main {
  failure, quick_layout, start_worker, status_lines, tell, with_worker, write_layout,
}

test "a second worker doesn't start" with scenarios {
  with_worker(_ => {
    expect run_command("run f") == failure("another worker is using f")
    tell("basket B1 P1 5")
  })
}

test "a worker whose folder is moved aside doesn't save over the next one's basket" with scenarios {
  with_worker(_ => {
    tell("basket A1 P1 5000")
    scenarios.main_host().run_function(() => io.rename("f", "old"))
    write_layout(quick_layout())
    second = start_command("run f")
    scenarios.wait(1s)
    tell("basket B1 P7 14000")
    second.signal(:term)
    scenarios.wait(2m)
    expect status_lines().last()
      == "P7        14,000       0   14,000         0          0         0"
  })
}

// Everything in a folder, with each file's bytes. A save that's under way has a hidden file there.
fn contents_of(top: Path) -> List<(Text, List<u8>?)> {
  scenarios.main_host().run_function(() => {
    io.walk(top, _ => true).map(entry => {
      (entry.name, read_file_bytes("{top.display()}/{entry.name}"))
    })
  })
}

test "whenever its folder is moved or removed, a worker leaves what takes its place alone"
    with scenarios {
  is_removed = each(false, true)
  is_copy = each(false, true)

  // Each sync takes a second. So this is before the report, or at any step of saving and filing it.
  head_start: Duration? = each(none, some(each(0..6) * 1s + 500ms))
  with_worker(first => {
    tell("basket A1 P1 5000")
    scenarios.set_disk_fault(:slow(1s), optional: true)
    var sender: HostProcess? = none
    if head_start is some(length) {
      sender = start_command("send f discard L1 mould")
      scenarios.wait(length)
    }

    files = contents_of("f").filter(((name, _)) => is_copy or name == "layout.json")
    scenarios.main_host().run_function(() => {
      io.rename("f", "old", durable: false)
      if is_removed {
        scenarios.set_disk_fault(:ok)
        io.remove_tree("old", durable: false)
      }
    })

    for (name, contents) in files {
      if contents is some(bytes) { write_file("f/{name}", bytes) }
    }

    replacement = contents_of("f")
    answer = (sender else start_command("send old discard L1 mould")).wait_for_exit(40s)
    scenarios.wait(2m)
    expect contents_of("f") == replacement
    expect first.exit_code() == 1
      and first.stderr().lines().last()
        == "tealots: the folder f has been moved, removed or replaced"

    // Whatever it did accept is in its own folder.
    if answer == 0 and not is_removed {
      expect read_file("old/records/L1.json") is not none
      expect run_command("status old").stdout.lines().last()
        == "P1         5,000       0        0         0      5,000         0"
    }
  })
}

test "a worker follows the links inside its folder" with scenarios {
  with_worker(first => {
    tell("basket B1 P1 5000")
    first.signal(:kill)
    scenarios.main_host().run_function(() => {
      io.make_folders("f/season/records")
      for name in ["layout.json", "state"] { io.rename("f/{name}", "f/season/{name}") }
      top = io.Folder.open_to_edit("f")
      for name in ["layout.json", "state", "records"] {
        file_details.make_symlink_below(top, name, "season/{name}")
      }
    })

    before = read_file_bytes("f/season/state")
    _ = start_worker()
    tell("discard L1 mould")
    expect read_file("f/season/records/L1.json") is not none
    expect read_file_bytes("f/season/state") != before
  })
}
