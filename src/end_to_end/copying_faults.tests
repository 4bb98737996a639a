// `--copies` when the disk fails, the power goes, or another program or run gets in the way.
import sim
import server/scenarios {
  CommandResult, check_concurrent, main_host, read_file_bytes, run_command, start_command,
  write_file,
}
import ../main { with_tool }
import ../report
import ../signals { encode, level, noise }
import ./runs { copy_options, files_in, low_rate_options, refused, wav_of }

// Three short reels. The second is separated, so they make four copies of 2,044 bytes.
data Sample { name: Text, bytes: List<u8>, row: Text, copies: List<(Text, List<u8>)> }

fn three_reels() -> List<Sample> {
  (a, b) = (noise(500, 8000, 1), noise(500, 8000, 2))
  span = "0,500,0:00:00.0,0:00:00.5"
  [
    Sample {
      name: "a",
      bytes: encode(a, a),
      row: "a,{span},mono,combine\n",
      copies: [("a.wav", wav_of(a, a))],
    },
    Sample {
      name: "b",
      bytes: encode(a, b),
      row: "b,{span},unrelated,separate\n",
      copies: [("b.left.wav", wav_of(a, a)), ("b.right.wav", wav_of(b, b))],
    },
    Sample {
      name: "c",
      bytes: encode(b, level(500, 0)),
      row: "c,{span},dead right,keep left\n",
      copies: [("c.wav", wav_of(b, b))],
    },
  ]
}

const copy_three = "{copy_options} out a b c"

// The folder has just these reels' copies, and the plan has just their rows.
fn expect_done(reels: [Sample], result: CommandResult) {
  expect result.stdout == report.header + reels.map(one => one.row).join("")
  made = reels.flat_map(one => one.copies)
  expect files_in("out") == made.map(((name, _)) => name)
  for (name, bytes) in made { expect read_file_bytes("out/{name}") == bytes }
}

type Change = grows | shrinks | is_rewritten | is_removed

// Returns the number of bytes that had been copied by then.
fn Change.make(self, name: Str, bytes: [u8]) -> Int {
  match self {
    :grows => write_file(name, bytes + [0, 0, 0, 0])
    :shrinks => write_file(name, bytes[..1000])
    :is_rewritten => write_file(name, bytes[4..] + bytes[..4])
    :is_removed => scenarios.remove_file(name)
  }

  files_in("out").sum(file => read_file_bytes("out/{file}")?.size else 0)
}

test "a full disk stops the run, and leaves only the reels before" with scenarios {
  (room, done) = each((0, 0), (2043, 0), (2044, 1), (4100, 1), (6131, 1), (6132, 2), (8175, 2))
  reels = three_reels()
  with_tool(() => {
    for one in reels { write_file(one.name, one.bytes) }
    main_host().edit_disk(disk => { disk.free_bytes = room })
    result = run_command(copy_three)
    expect result.exit_code == 3 and result.stderr.lines().size == 1
    expect result.stderr.starts_with("tapecheck: {reels[done].name}: its copy can't be written: ")
    expect_done(reels[..done], result)
  })
}

test "whichever change to the disk fails, nothing is left of that reel" with scenarios {
  change = each(0..=40)
  reels = three_reels()
  with_tool(() => {
    for one in reels { write_file(one.name, one.bytes) }
    main_host().edit_disk(disk => { disk.failing_changes = [change] })
    result = run_command(copy_three)
    if change == 40 { expect result.exit_code == 0 }  // So no change was left out.

    if result.stderr.contains("there's no folder") {
      expect result.exit_code == 3 and result.stdout == "" and files_in("out").is_empty()
    } else {
      failed = reels.find_where(one => result.stderr.starts_with("tapecheck: {one.name}: its copy"))
      expect result.exit_code == if failed is none { 0 } else { 3 }
      expect_done(reels[..failed else 3], result)
    }
  })
}

test "whatever fails, even the power, a copy is whole, and is there if its rows were printed"
    with scenarios {
  set_time_limit(120s)
  reels = three_reels()
  with_tool(() => {
    for one in reels { write_file(one.name, one.bytes) }
    write_file("out/c.left.wav", "an older copy")
    result = simulate(() => run_command(copy_three))
    scenarios.power_loss()

    expect read_file_bytes("out/c.left.wav") == "an older copy".bytes
    expect read_file_bytes("out/c.wav") is none and not result.stdout.contains("\nc,")
    for one in reels {
      expect read_file_bytes(one.name) == one.bytes
      for (name, bytes) in one.copies {
        found = read_file_bytes("out/{name}")
        expect found == bytes or (found is none and not result.stdout.contains("\n{one.name},"))
      }
    }
  })
}

test "copies stay if their rows can't be printed, and no more are made" with scenarios {
  reels = three_reels()
  with_tool(() => {
    for one in reels { write_file(one.name, one.bytes) }
    scenarios.set_disk_fault(:stalled("a"))
    process = start_command(copy_three)
    expect scenarios.becomes_true(1m, () => process.stdout() == report.header)
    process.close_output()
    scenarios.set_disk_fault(:ok)
    expect process.wait_for_exit(1m) == 3 and files_in("out") == ["a.wav"]
  })
}

test "a reel that changes during its check or its copying is refused" with scenarios {
  set_time_limit(120s)
  change = each(Change.all)
  reels = three_reels()
  with_tool(() => {
    var has_refused = false
    for operation in 1..1000 {
      for file in files_in("out") { scenarios.remove_file("out/{file}") }
      for one in reels { write_file(one.name, one.bytes) }
      scenarios.wait(1s)
      (result, moment) = sim.pause_at_file_operation(
        operation,
        1m,
        () => run_command("{copy_options} out b c"),
        _ => change.make("b", reels[1].bytes),
      )

      copied = moment else break
      if result.exit_code != 0 {
        expect result.exit_code == 1 and result.stderr.starts_with("tapecheck: b: ")
        expect_done(reels[2..], result)
        has_refused = true
      } else if has_refused {
        // The change came after the end of its copying.
        expect copied >= 2 * 2044
        expect_done(reels[1..], result)
      } else {
        // It came before the start of its check.
        expect copied == 0 and result == run_command("{low_rate_options} b c")
      }
    }

    expect has_refused
  })
}

test "a file that arrives at any moment is neither replaced nor removed" with scenarios {
  set_time_limit(120s)
  (operation, name) = (each(1..=70), each("b.left.wav", "b.right.wav"))
  reels = three_reels()
  with_tool(() => {
    for one in reels { write_file(one.name, one.bytes) }
    (result, was_first) = sim.pause_at_file_operation(
      operation,
      1m,
      () => run_command("{copy_options} out b"),
      _ => {
        is_free = read_file_bytes("out/{name}") is none
        if is_free { write_file("out/{name}", "theirs") }
        is_free
      },
    )

    if operation == 70 { expect was_first is none }  // So no operation was left out.

    if was_first == true {
      expect result == refused("b: out/{name} already exists")
      expect files_in("out") == [name] and read_file_bytes("out/{name}") == "theirs".bytes
    } else {
      expect_done(reels[1..2], result)
    }
  })
}

test "of two runs at once with one name, only one makes copies" with scenarios {
  set_time_limit(120s)
  reels = three_reels()
  (first, second_reel) = (reels[each(0..2)], reels[each(1..3)])
  with_tool(() => {
    write_file("one/x", first.bytes)
    write_file("two/x", second_reel.bytes)
    check_concurrent("{copy_options} out one/x", "{copy_options} out two/x")
  })
}
