// Reading mattes, refusing those that can't be used, and keeping a mask that's used as one.
import server/scenarios { CommandResult, read_file_bytes, run_command, write_file }
import /src/main { expect_no_change, expect_refusal, with_tool }

fn write_dream() {
  write_file(
    "shot/dream.scene",
    """
      size 8 4
      frames 8
      start point 0 0
      at 6 0% of eyes
      protect face: matte her face.pgm  # painted by hand
      protect eyes: matte art/eyes.pgm
      at 2 unprotected
      at 3 50% of face
      at 4 100% of face
      """,
  )

  write_file(
    "shot/her face.pgm",
    """
      P2
      # her face
      8 4
      255
      0 0 0 255 255 255 127 0
      0 0 128 255 255 255 200 0
      0 0 0 255 255 255 0 0
      0 0 0 0 255 255 0 0
      """,
  )

  write_file(
    "shot/art/eyes.pgm",
    "P2 8 4 1\n0 0 0 0 0 0 0 0\n0 0 0 1 0 1 0 0\n0 0 0 0 0 0 0 0\n0 0 0 0 0 0 0 0\n",
  )
}

test "a painted face is spared, and her eyes are held by name" with scenarios {
  with_tool(() => {
    write_dream()
    expect run_command("shot/dream.scene masks") == CommandResult {
      stdout: """
        frame    removed       gone
            1          9          9
            2         10         19
            3          6         25
            4          5         30
            5          0         30
            6          0         30
            7          1         31
            8          1         32
        protected shape face on line 5: frames 3 to 4
        protected shape eyes on line 6: frames 7 to 8

        """,
    }

    eyes = List.filled_by(3 * 32, at => if at / 3 is 11 | 13 { u8(255) } else { u8(0) })
    for frame in 4..=6 {
      expect read_file_bytes("masks/frame_0000{frame}.ppm") == concat(["P6\n8 4\n255\n", eyes])
    }
  })
}

test "a matte may be deep, in color or plain" with scenarios {
  with_tool(() => {
    write_file("deep.pgm", "P5\n8 1\n32382\n!!!~???@!~!!!!!!")
    write_file("color.ppm", "P6 8 1 126\n   }  ???!!!??@ ~~!!!!!!")
    write_file("plain.ppm", "P3\n8 1\n2\n0 0 0  2 0 0  2 1 0  1 1 1  0 0 0  0 0 0  0 2 2  2 2 2\n")
    write_file(
      "kinds.scene",
      """
        size 8 1
        frames 5
        start point 0 0
        protect deep-16: matte deep.pgm
        protect color: matte color.ppm
        protect plain: matte plain.ppm
        at 1 0% of deep-16
        at 2 0% of color
        at 3 0% of plain
        at 4 0% of plain
        """,
    )

    expect run_command("kinds.scene masks") == CommandResult {
      stdout: """
        frame    removed       gone
            1          3          3
            2          1          4
            3          2          6
            4          0          6
            5          2          8
        protected shape deep-16 on line 4: frame 2
        protected shape color on line 5: frame 3
        protected shape plain on line 6: frame 5

        """,
    }
  })
}

test "mattes of other sizes start, seal and protect a draft" with scenarios {
  with_tool(() => {
    write_file("left.pgm", "P2 4 1 1 1 0 0 0\n")
    write_file("wall.pgm", "P2 16 4 1\n" + "0 0 0 0 1 0 0 0 0 0 0 0 0 0 0 0\n".repeat(4))
    write_file("corner.pgm", "P2 3 2 1\n0 0 0\n0 0 1\n")
    write_file(
      "draft.scene",
      """
        size 8 2
        frames 4
        start matte left.pgm
        barrier matte wall.pgm
        protect matte corner.pgm
        at 1 6px
        at 3 unprotected
        """,
    )

    expect run_command("draft.scene masks") == CommandResult {
      stdout: """
        frame    removed       gone
            1          6          6
            2          3          9
            3          4         13
            4          3         16
        sealed areas: frames 2 to 3
        protected shape on line 5: frame 4

        """,
    }
  })
}

test "a binary matte's lines may end with returns, and a plain one's as on Windows" with scenarios {
  with_tool(() => {
    write_file("return.pgm", "P5\r4 1\r126\r\n!~~")
    write_file("plain.pgm", "P2\r\n4 1\r\n1\r\n0 0 0 1\r\n")
    write_file(
      "sound.scene",
      """
        size 4 1
        frames 3
        start point 0 0
        protect face: matte return.pgm
        protect eye: matte plain.pgm
        at 1 unprotected
        """,
    )

    expect run_command("sound.scene masks") == CommandResult {
      stdout: """
        frame    removed       gone
            1          2          2
            2          1          3
            3          1          4
        protected shape face on line 4: frame 2
        protected shape eye on line 5: frame 3

        """,
    }
  })
}

test "a matte that can't be used is refused, and nothing changes" with scenarios {
  with_tool(() => {
    write_file("short.pgm", "P5\n60000 60000\n126\n~~~~")
    write_file("over.pgm", "P2 1 1 1 2")
    write_file("blank.pgm", "P2 2 1 2 0 1")
    (matte, exit_code, message) = each(
      ("short.pgm", 2, "\"./short.pgm\" is cut off"),
      ("over.pgm", 2, "\"./over.pgm\" has a value above its maximum"),
      ("two", 2, "\"./two\" isn't a PGM or PPM picture"),
      ("/lost.pgm", 2, "\"/lost.pgm\": no such file or folder"),
      ("blank.pgm", 1, "bad:4: that matte has nothing painted"),
      (
        "lost.pgm\nstart",
        1,
        "bad:5: expected point, rectangle, circle, ellipse, ring, line, polygon or matte, but the line ended",
      ),
      ("lost.pgm\nat 2 5% of face", 1, "bad:5: no protected shape is named 'face'"),
    )

    role = each("start", "barrier", "protect")
    write_file("bad", "size 8 4\nframes 3\nstart point 0 0\n{role} matte {matte}\n")
    expect_refusal("bad masks", exit_code, message)
  })
}

test "a binary matte with Windows line ends is refused, and nothing changes" with scenarios {
  with_tool(() => {
    write_file("windows.scene", "size 4 1\nframes 4\nstart point 3 0\nprotect matte face.pgm\n")
    write_file(
      "face.pgm",
      each(concat(["P5\r\n4 1\r\n255\r\n", [255, 0, 0, 0]]), concat(["P5\r\n4 1\r\n126\r\n~!!!"])),
    )

    expect_refusal(
      "windows.scene masks",
      2,
      "\"./face.pgm\" looks damaged by Windows line ends: save it again with a line feed alone after its maximum",
    )
  })
}

pub fn among_masks(matte: Str, mask: Str) -> Text {
  "the matte \"{matte}\" is the mask \"{mask}\", which this run would remove: use a copy, or choose another folder"
}

test "an earlier frame can be a matte, but not for a run that would remove it" with scenarios {
  with_tool(() => {
    write_dream()
    expect run_command("shot/dream.scene masks").exit_code == 0
    write_file(
      "shot/again.scene",
      "size 8 4\nframes 4\nstart point 7 3\nprotect matte ../masks/frame_00002.ppm\nat 2 unprotected\n",
    )

    expect_refusal(
      "shot/again.scene masks",
      2,
      among_masks("shot/../masks/frame_00002.ppm", "masks/frame_00002.ppm"),
    )
    expect run_command("shot/again.scene elsewhere") == CommandResult {
      stdout: """
        frame    removed       gone
            1          9          9
            2         10         19
            3          6         25
            4          7         32
        protected shape on line 4: frames 3 to 4

        """,
    }
  })
}

// The scene's first matte is a copy of a mask, in the same folder.
fn write_scene_with_copy(lines: Str) {
  write_file("masks/copy.ppm", read_file_bytes("masks/frame_00002.ppm") else panic("it was saved"))
  write_file("again", "size 3 1\nframes 2\nstart point 0 0\nprotect matte masks/copy.ppm\n{lines}")
}

test "any mask is kept that's used as any kind of shape" with scenarios {
  with_tool(() => {
    expect run_command("three masks").exit_code == 0
    mask = each("masks/frame_00001.ppm", "masks/frame_00002.ppm", "masks/master.ppm")
    write_scene_with_copy("{each("start", "barrier", "protect")} matte {mask}")
    expect_refusal("again masks", 2, among_masks("./{mask}", mask))
  })
}

test "a copy of a mask is a matte like any other, even in the folder" with scenarios {
  with_tool(() => {
    expect run_command("three masks").exit_code == 0
    write_scene_with_copy("")
    matte = read_file_bytes("masks/copy.ppm")
    expect run_command("again masks").exit_code == 0
    expect read_file_bytes("masks/copy.ppm") == matte
  })
}

test "whatever fails, a mask that's used as a matte is kept" with scenarios {
  with_tool(() => {
    expect run_command("three masks").exit_code == 0
    write_scene_with_copy("protect matte masks/frame_00002.ppm")
    expect_no_change(() => simulate(() => { expect run_command("again masks").exit_code != 0 }))
  })
}
