// Protected shapes that are given on several lines.
import server/scenarios { CommandResult, read_file_bytes, run_command, write_file }
import /src/main { expect_refusal, with_tool }
import ./mattes { among_masks }

test "two eyes that share a name are held as a pair" with scenarios {
  with_tool(() => {
    write_file(
      "eyes.scene",
      """
        size 10 4
        frames 8
        start point 0 0
        protect face: rectangle 2 0 7 3
        protect eyes: rectangle 3 1 2 1
        protect eyes: rectangle 6 1 2 1
        at 2 unprotected
        at 4 100% of face
        at 5 0% of eyes
        at 6 75% of eyes
        """,
    )

    expect run_command("eyes.scene masks") == CommandResult {
      stdout: """
        frame    removed       gone
            1          9          9
            2         10         19
            3          8         27
            4          9         36
            5          0         36
            6          3         39
            7          0         39
            8          1         40
        protected shape face on line 4: frames 3 to 4
        protected shape eyes on lines 5, 6: frames 6 to 8

        """,
    }

    eyes = List.filled_by(3 * 40, at => if at / 3 is 13 | 14 | 16 | 17 { u8(255) } else { u8(0) })
    for frame in 4..=5 {
      expect read_file_bytes("masks/frame_0000{frame}.ppm") == concat(["P6\n10 4\n255\n", eyes])
    }

    // A mask is kept even if it's only a later part of a shape.
    write_file(
      "again.scene",
      """
        size 10 4
        frames 4
        start point 0 0
        protect her: point 9 3
        protect her: matte masks/frame_00004.ppm
        """,
    )

    expect_refusal(
      "again.scene masks",
      2,
      among_masks("./masks/frame_00004.ppm", "masks/frame_00004.ppm"),
    )
  })
}

test "a shape's parts may be painted or typed, and may overlap" with scenarios {
  with_tool(() => {
    write_file(
      "first.pgm",
      "P2 8 4 1\n0 0 1 1 1 0 0 0\n0 0 1 1 1 0 0 0\n0 0 0 1 0 0 0 0\n0 0 0 0 0 0 0 0\n",
    )
    write_file("last.pgm", "P2 4 2 1\n0 0 1 0\n0 0 1 0\n")
    write_file(
      "moving.scene",
      """
        size 8 4
        frames 5
        at 3 50% of face
        protect face: matte first.pgm
        # she turns her head
        protect face: matte last.pgm
        start point 0 0
        at 2 unprotected
        protect face: rectangle 5 2 2 2
        """,
    )

    expect run_command("moving.scene masks") == CommandResult {
      stdout: """
        frame    removed       gone
            1          8          8
            2          9         17
            3          8         25
            4          3         28
            5          4         32
        protected shape face on lines 4, 6, 9: frames 3 to 5

        """,
    }
  })
}

test "each name has one line in the report, and so has each line without one" with scenarios {
  with_tool(() => {
    write_file(
      "pairs.scene",
      """
        size 12 1
        frames 6
        start point 0 0
        protect point 2 0
        protect point 3 0
        protect hands: point 5 0
        protect hands: point 11 0
        protect eyes: point 9 0
        protect eyes: point 7 0
        protect eyes: point 7 0
        at 1 unprotected
        at 3 0% of hands
        at 4 100% of hands
        """,
    )

    expect run_command("pairs.scene masks") == CommandResult {
      stdout: """
        frame    removed       gone
            1          6          6
            2          1          7
            3          1          8
            4          2         10
            5          1         11
            6          1         12
        protected shape on line 4: frame 2
        protected shape on line 5: frame 3
        protected shape hands on lines 6, 7: frame 4
        protected shape eyes on lines 8, 9, 10: frames 5 to 6

        """,
    }
  })
}

test "a shape can be timed though one of its parts has no pixels of its own" with scenarios {
  with_tool(() => {
    write_file(
      "veil.scene",
      """
        size 8 2
        frames 4
        start point 0 0
        protect eyes: rectangle 6 0 2 1
        protect eyes: rectangle 1 0 3 1
        protect veil: rectangle 5 0 3 2
        at 1 unprotected
        at 2 50% of eyes
        at 3 100% of eyes
        """,
    )

    expect run_command("veil.scene masks") == CommandResult {
      stdout: """
        frame    removed       gone
            1          7          7
            2          2          9
            3          1         10
            4          6         16
        protected shape eyes on lines 4, 5: frames 2 to 3
        protected shape veil on line 6: frame 4

        """,
    }
  })
}

test "a shape whose parts are all inside later shapes can't be timed" with scenarios {
  with_tool(() => {
    hidden = """
      size 8 2
      frames 2
      start point 0 0
      protect eyes: point 4 0
      protect eyes: point 6 0
      protect face: rectangle 4 0 4 2
      """
    write_file("hidden.scene", hidden)
    expect run_command("hidden.scene masks") == CommandResult {
      stdout: """
        frame    removed       gone
            1          8          8
            2          8         16
        protected shape eyes on lines 4, 5: wholly inside later shapes
        protected shape face on line 6: frame 2

        """,
    }

    write_file("timed.scene", "{hidden}\nat 1 50% of eyes\n")
    expect_refusal(
      "timed.scene masks",
      1,
      "timed.scene:7: that shape is wholly inside later shapes, so it has no pixels of its own to time",
    )
  })
}

test "a part that covers nothing is a mistake on its own line" with scenarios {
  with_tool(() => {
    (shape, complaint) = each(
      ("point 50 1", "that shape is off the picture"),
      ("matte blank.pgm", "that matte has nothing painted"),
    )

    write_file("blank.pgm", "P2 1 1 1 0")
    write_file(
      "off.scene",
      """
        size 8 4
        frames 4
        start point 0 0
        protect eyes: point 3 1
        protect eyes: point 5 1
        protect eyes: {shape}
        """,
    )

    expect_refusal("off.scene masks", 1, "off.scene:6: {complaint}")
  })
}

test "a part that comes after another shape is refused, and nothing changes" with scenarios {
  with_tool(() => {
    write_file(
      "split.scene",
      """
        size 12 1
        frames 12
        start point 0 0
        protect eyes: point 9 0
        protect hand: point 3 0
        protect eyes: point 6 0
        """,
    )

    expect_refusal(
      "split.scene masks",
      1,
      "split.scene:6: another shape comes between the parts of 'eyes': put the lines of 'eyes' together",
    )
  })
}
