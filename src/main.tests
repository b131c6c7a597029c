// These tests run the real main on a simulated machine. Those in tests/command/ do too, each on one
// subject, with the helpers here.
import server/scenarios { CommandResult, main_host, read_file_bytes, run_command, write_file }

// The machine starts with two scenes, which are named for their pixels and frames.
pub fn with_tool(body: fn()) {
  files: List<(Str, [u8])> = [
    ("two", "size 2 1\nframes 2\nstart point 1 0\n"),
    ("three", "size 3 1\nframes 3\nstart point 0 0\n"),
  ]
  scenarios.run(main, autostart: false, files: files, body)
}

// Every file and folder on the machine.
pub fn on_disk() -> (Map<Text, List<u8>>, Map<Text, Bool>) {
  main_host().edit_disk(disk => (disk.files, disk.folders))
}

pub fn expect_no_change(body: fn()) {
  before = on_disk()
  body()
  expect on_disk() == before
}

// A refusal prints just its message, and changes nothing on disk.
pub fn expect_refusal(arguments: Str, exit_code: Int, message: Str) {
  expect_no_change(() => {
    expect run_command(arguments) == CommandResult { exit_code, stderr: "dissolve: {message}\n" }
  })
}

test "the master and each frame are saved" with scenarios {
  with_tool(() => {
    expect run_command("two masks") == CommandResult {
      stdout: "frame    removed       gone\n    1          1          1\n    2          1          2\n",
    }

    expect read_file_bytes("masks/frame_00001.ppm")
      == concat(["P6\n2 1\n255\n", [255, 255, 255, 0, 0, 0]])
    expect read_file_bytes("masks/frame_00002.ppm") == concat(["P6\n2 1\n255\n", [0; 6]])
    expect read_file_bytes("masks/master.ppm")
      == concat(["P6\n2 1\n65535\n", [128, 0, 128, 0, 128, 0], [0; 6]])
  })
}

test "an amount goes to the nearest pixel, and the frames between are rounded down" with scenarios {
  with_tool(() => {
    write_file(
      "round.scene",
      "size 10 1\nframes 7\ngrain smoke 3\nseed 5\nstart point 0 0\nat 4 25%\nat 2 4.9999%\n",
    )

    expect run_command("round.scene masks") == CommandResult {
      stdout: """
        frame    removed       gone
            1          0          0
            2          0          0
            3          1          1
            4          2          3
            5          2          5
            6          2          7
            7          3         10

        """,
    }
  })
}

test "a scene that was typed on Windows protects an oval, a ring, a line and a polygon"
    with scenarios {
  with_tool(() => {
    lines = [
      "\u{feff}# Typed on Windows",
      "size 24 8",
      "frames\t5",
      "",
      "start point 23 7",
      "protect oval: ellipse 3 2 3 2",
      "protect hoop: ring 10 2 2 1",
      "protect cane: line 2 15 2 19 2  # three rows",
      "protect wedge: polygon 10 5 14 5 12 7",
      "at 1 unprotected",
      "at 2 100% of oval",
      "at 3 100% of hoop",
      "at 4 100% of cane",
    ]

    write_file("typed.scene", lines.join("\r\n") + "\r\n")
    expect run_command("typed.scene masks") == CommandResult {
      stdout: """
        frame    removed       gone
            1        135        135
            2         19        154
            3         12        166
            4         17        183
            5          9        192
        protected shape oval on line 6: frame 2
        protected shape hoop on line 7: frame 3
        protected shape cane on line 8: frame 4
        protected shape wedge on line 9: frame 5

        """,
    }
  })
}

test "a scene with a mistake leaves the earlier masks alone" with scenarios {
  with_tool(() => {
    expect run_command("two masks").exit_code == 0
    write_file("bad", "size 2 1\nframes 2\nstart point 1 0\nat 3 50%")
    expect_refusal("bad masks", 1, "bad:4: that's after the final frame")
    expect read_file_bytes("masks/master.ppm") is not none
  })
}

test "timing that can't be met is refused with its line, and changes nothing" with scenarios {
  with_tool(() => {
    (lines, complaint) = each(
      (
        "protect eyes: point 4 1\nprotect face: rectangle 3 0 3 3\nat 3 50% of eyes\n",
        "6: that shape is wholly inside later shapes, so it has no pixels of its own to time",
      ),
      (
        "protect face: rectangle 3 0 3 3\nprotect eyes: point 4 1\nat 2 0% of eyes\nat 3 50% of face\n",
        "7: that's less than at an earlier frame, and pixels never return",
      ),
    )

    write_file("timed.scene", "size 8 4\nframes 4\nstart point 0 0\n{lines}")
    expect_refusal("timed.scene masks", 1, "timed.scene:{complaint}")
  })
}

test "a start is only refused if all of it is under a barrier" with scenarios {
  with_tool(() => {
    write_file(
      "under.scene",
      "size 8 4\nframes 3\nstart rectangle 0 0 4 1\nstart point 2 2\nbarrier line 1 2 0 2 3\n",
    )

    expect_refusal("under.scene masks", 1, "under.scene:4: that start is under a barrier")
  })
}

test "a lost matte comes after the wording, and before the scene's other mistakes" with scenarios {
  with_tool(() => {
    (lines, exit_code, message) = each(
      ("protect point 50 1\nbarrier matte lost.pgm", 2, "\"./lost.pgm\": no such file or folder"),
      ("barrier matte lost.pgm\nframes 4", 1, "bad:5: frames is given twice"),
    )

    write_file("bad", "size 8 4\nframes 3\nstart point 0 0\n{lines}\n")
    expect_refusal("bad masks", exit_code, message)
  })
}

test "each other failure has a message and an exit code" with scenarios {
  with_tool(() => {
    write_file("empty", "")
    expect_refusal("empty masks", 1, "empty: the scene needs a 'size' line")
    expect_refusal("x masks", 2, "\"x\": no such file or folder")
    expect run_command("two three").exit_code == 2
    expect run_command("two").exit_code == 2
  })
}
