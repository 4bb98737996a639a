import system { FakeDisk, FakeStdout }

const method = Method { rate: 1000, depth: :bits16, max_delay: 1, silent_power: 0, width: :wide }

with Fs, Disk, FileInfo, FileControl = FakeDisk.new(), Stdout = FakeStdout.new()

test "a file that shrinks while it's open fails" {
  io.save("x", List.filled(8000, u8(0)))
  file = reel.open("x", method) else panic("it has four windows")
  io.open_to_write("x").resize(7000)
  expect file.read(0, 3, method).windows.size == 3
  expect file.read(3, 4, method) fails io.Error { reason: :busy, .. }
}

// One window of a reel that has `count`.
fn found(window: Size, count: Size) -> Outcome {
  :found(Findings { reel_frames: 500 * count, first: window, windows: [:unrelated] })
}

test "a reel with a part that failed gets no rows, and the next gets its own" {
  bad = each(0..3)
  var printer = Printer(method)
  for i in 0..3 {
    outcome = if i == bad { :refused("a: it failed") } else { found(i, 3) }
    printer.add(Done { name: "a", outcome, ends_reel: i == 2 }, method)
  }

  printer.add(Done { name: "b", outcome: found(0, 1), ends_reel: true }, method)
  expect printer.exit_code == 1
  expect Stdout.write_unbuffered.calls.map(call => call.args.data)
    == ["b,0,500,0:00:00.0,0:00:00.5,unrelated,separate\n".bytes]
}
