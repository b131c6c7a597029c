// Areas that barriers seal off, as the report and the refusals show them.
import server/scenarios { CommandResult, run_command, write_file }
import /src/main { expect_refusal, with_tool }

test "an area behind two barriers is whole until the one between them is gone" with scenarios {
  with_tool(() => {
    write_file(
      "nested.scene",
      "size 14 1\nframes 14\nstart point 0 0\nbarrier point 3 0\nbarrier point 8 0\nprotect eye: point 12 0\n",
    )

    rows =
      List.filled_by(14, i => "{i + 1}".pad_start(5) + "1".pad_start(11) + "{i + 1}".pad_start(11))
    expect run_command("nested.scene masks") == CommandResult {
      stdout: """
        frame    removed       gone
        {rows.join("\n")}
        sealed areas: frames 5 to 13
        protected shape eye on line 6: frame 14

        """,
    }

    // Frame 9, read as a matte, covers the inner area and nothing else.
    write_file(
      "look.scene",
      """
        size 14 1
        frames 2
        start point 0 0
        protect inner: rectangle 9 0 5 1
        protect left-in-9: matte masks/frame_00009.ppm
        at 1 unprotected
        """,
    )

    expect run_command("look.scene looked") == CommandResult {
      stdout: """
        frame    removed       gone
            1          9          9
            2          5         14
        protected shape inner on line 4: wholly inside later shapes
        protected shape left-in-9 on line 5: frame 2

        """,
    }
  })
}

test "a scene that seals off too much gets a suggestion, unless it has one frame" with scenarios {
  with_tool(() => {
    (frames, remedy) = each(
      (4, "7px go before the final frame: schedule more by then (try 'at 3 unprotected')"),
      (2, "5px go before the final frame: schedule more by then (try 'at 1 unprotected')"),
      (1, "0px go before the final frame: schedule more by then"),
    )

    write_file("iris.scene", "size 10 1\nframes {frames}\nstart point 0 0\nbarrier point 1 0\n")
    expect_refusal(
      "iris.scene masks",
      1,
      "iris.scene: barriers seal off 8px, but only {remedy}, or add a start behind them",
    )
  })
}

test "a sharp bend in a barrier seals off a few stray pixels" with scenarios {
  with_tool(() => {
    write_file(
      "bend.scene",
      "size 960 540\nframes 1\nstart point 0 0\nbarrier line 1 100 100 800 400 120 200\n",
    )

    expect_refusal(
      "bend.scene masks",
      1,
      "bend.scene: barriers seal off 4px, but only 0px go before the final frame: schedule more by then, or add a start behind them",
    )
  })
}
