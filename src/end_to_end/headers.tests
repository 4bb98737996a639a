// A reel with a header is refused, and one that only resembles a header isn't.
import server/scenarios { CommandResult, run_command, write_file }
import ../main { with_tool }
import ../pcm { Depth }
import ../signals { encode }
import ./reels { program }
import ./runs { aiff_message, few_delays_options, flac_message, options, planned, refused }

fn wave64_guid() -> List<u8> {
  concat(["riff", [0x2e, 0x91, 0xcf, 0x11, 0xa5, 0xd6, 0x28, 0xdb, 0x04, 0xc1, 0, 0]])
}

// The first bytes of each form of WAV file.
fn wav_starts(size: u32) -> List<List<u8>> {
  ["RIFF", "RIFX", "RF64", "BW64"].map(tag => concat([tag, size.le_bytes(), "WAVE"]))
    + [concat([wave64_guid(), size.le_bytes(), [0, 0, 0, 0], "wave"])]
}

test "a big-endian WAV file and a Wave64 file are refused" with scenarios {
  header = each(concat(["RIFX1234WAVE"]), wave64_guid())
  with_tool(() => {
    write_file("x", header + encode(program(1), program(1)))
    expect run_command("{options} x")
      == refused("x: this is a WAV file, and only raw samples can be read")
  })
}

test "every form of WAV is refused, but samples that only begin like one aren't" (
  size: u32,
  is_long: Bool,
  depth: Depth,
) with scenarios {
  samples = List.filled(if is_long { 12_000 } else { 12 }, u8(0))
  with_tool(() => {
    for start in wav_starts(size) {
      for name in ["x", "-"] {
        command = "{few_delays_options} --bits {depth.bits} {name}"
        (wav, raw) = (start + samples, concat([start[..4], samples[4..]]))
        write_file("x", wav)
        expect run_command(command, wav)
          == refused("{name}: this is a WAV file, and only raw samples can be read")
        write_file("x", raw)
        expect run_command(command, raw) is CommandResult { exit_code: 0, stderr: "", .. }
      }
    }
  })
}

test "AIFF and FLAC files are refused, and the other reels are planned" with scenarios {
  sound = encode(program(1), program(1))
  with_tool(() => {
    write_file("a.aiff", concat(["FORM0000AIFF", sound]))
    write_file("b.aifc", concat(["FORM0000AIFC", sound]))
    write_file("form.raw", concat(["FORM", sound[4..]]))
    expect run_command("{options} a.aiff b.aifc form.raw") == CommandResult {
      ..planned(["form.raw,0,8000,0:00:00.0,0:00:04.0,mono,combine"]),
      exit_code: 1,
      stderr: "tapecheck: a.aiff: {aiff_message}\ntapecheck: b.aifc: {aiff_message}\n",
    }

    expect run_command("{options} -", concat(["fLaC", sound])) == refused("-: {flac_message}")
  })
}

test "an AIFF or FLAC header is refused at any length, but samples one byte from it aren't" (
  size: u32,
  tail: List<u8>,
  depth: Depth,
) with scenarios {
  headers = [
    (concat(["FORM", size.be_bytes(), "AIFF"]), aiff_message),
    (concat(["FORM", size.be_bytes(), "AIFC"]), aiff_message),
    (concat(["fLaC"]), flac_message),
  ]

  with_tool(() => {
    for (header, message) in headers {
      // The last of these has whole frames, and as a file it's long enough to be cut into parts.
      long = header + List.filled(6000 - header.size, u8(0))
      for name in ["x", "-"] {
        command = "{few_delays_options} --bits {depth.bits} {name}"
        for bytes in [header, header + tail, long] {
          write_file("x", bytes)
          expect run_command(command, bytes) == refused("{name}: {message}")
        }

        // Any four bytes may follow FORM.
        for at in [0, 1, 2, 3, 8, 9, 10, 11].filter(at => at < header.size) {
          raw = concat([long[..at], [long[at] ^ 0x20], long[at + 1..]])
          write_file("x", raw)
          expect run_command(command, raw) is CommandResult { exit_code: 0, stderr: "", .. }
        }
      }
    }
  })
}
