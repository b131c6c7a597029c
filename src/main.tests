// These tests run the real main on a simulated machine.
import server/scenarios {
  CommandResult, check_concurrent, main_host, read_file, read_file_bytes, run_command,
  set_disk_fault, start_command, wait_for, write_file,
}

fn with_tool(body: fn()) {
  files: List<(Str, [u8])> = [
    ("two", "size 2 1\nframes 2\nstart point 1 0\n"),
    ("three", "size 3 1\nframes 3\nstart point 0 0\n"),
  ]
  scenarios.run(main, autostart: false, files: files, body)
}

// Every file and folder on the machine.
fn on_disk() -> (Map<Text, List<u8>>, Map<Text, Bool>) {
  main_host().edit_disk(disk => (disk.files, disk.folders))
}

fn expect_no_change(body: fn()) {
  before = on_disk()
  body()
  expect on_disk() == before
}

// A refusal prints just its message, and changes nothing on disk.
fn expect_refusal(arguments: Str, exit_code: Int, message: Str) {
  expect_no_change(() => {
    expect run_command(arguments) == CommandResult { exit_code, stderr: "dissolve: {message}\n" }
  })
}

test "the master and each frame are saved" with scenarios {
  with_tool(() => {
    expect run_command("two masks") == CommandResult {
      stdout: "frame    removed       gone\n    1          1          1\n    2          1          2\n",
    }

    expect read_file_bytes("masks/frame_00001.ppm")
      == concat(["P6\n2 1\n255\n", [255, 255, 255, 0, 0, 0]])
    expect read_file_bytes("masks/frame_00002.ppm") == concat(["P6\n2 1\n255\n", [0; 6]])
    expect read_file_bytes("masks/master.ppm")
      == concat(["P6\n2 1\n65535\n", [128, 0, 128, 0, 128, 0], [0; 6]])
  })
}

test "a shorter dissolve leaves no old frames, and other files stay" with scenarios {
  with_tool(() => {
    expect run_command("three masks").exit_code == 0
    write_file("masks/frame_3.ppm", "hers")
    expect run_command("two masks").exit_code == 0
    expect read_file_bytes("masks/frame_00003.ppm") is none
    expect read_file("masks/frame_3.ppm") == "hers"
  })
}

test "a scene with a mistake leaves the earlier masks alone" with scenarios {
  with_tool(() => {
    expect run_command("two masks").exit_code == 0
    write_file("bad", "size 2 1\nframes 2\nstart point 1 0\nat 3 50%")
    expect_refusal("bad masks", 1, "bad:4: that's after the final frame")
    expect read_file_bytes("masks/master.ppm") is not none
  })
}

test "a scene that seals off too much gets a suggestion, unless it has one frame" with scenarios {
  with_tool(() => {
    (frames, remedy) = each(
      (4, "7px go before the final frame: schedule more by then (try 'at 3 unprotected')"),
      (2, "5px go before the final frame: schedule more by then (try 'at 1 unprotected')"),
      (1, "0px go before the final frame: schedule more by then"),
    )

    write_file("iris.scene", "size 10 1\nframes {frames}\nstart point 0 0\nbarrier point 1 0\n")
    expect_refusal(
      "iris.scene masks",
      1,
      "iris.scene: barriers seal off 8px, but only {remedy}, or add a start behind them",
    )
  })
}

test "timing that can't be met is refused with its line, and changes nothing" with scenarios {
  with_tool(() => {
    (lines, complaint) = each(
      (
        "protect eyes: point 4 1\nprotect face: rectangle 3 0 3 3\nat 3 50% of eyes\n",
        "6: that shape is wholly inside later shapes, so it has no pixels of its own to time",
      ),
      (
        "protect face: rectangle 3 0 3 3\nprotect eyes: point 4 1\nat 2 0% of eyes\nat 3 50% of face\n",
        "7: that's less than at an earlier frame, and pixels never return",
      ),
    )

    write_file("timed.scene", "size 8 4\nframes 4\nstart point 0 0\n{lines}")
    expect_refusal("timed.scene masks", 1, "timed.scene:{complaint}")
  })
}

test "each other failure has a message and an exit code" with scenarios {
  with_tool(() => {
    write_file("empty", "")
    expect_refusal("empty masks", 1, "empty: the scene needs a 'size' line")
    expect_refusal("x masks", 2, "\"x\": no such file or folder")
    expect run_command("two three").exit_code == 2
    expect run_command("two").exit_code == 2
  })
}

test "two runs into one folder don't mix their masks" with scenarios {
  with_tool(() => check_concurrent("two masks", "three masks"))
}

// Whether the folder has no master, or else has just the frames that belong to its master.
fn is_whole_if_marked() -> Bool {
  master = read_file_bytes("masks/master.ppm") else return true
  width = if master.starts_with("P6\n2 1\n") { 2 } else { 3 }
  [1, 2, 3].all(frame => match read_file_bytes("masks/frame_0000{frame}.ppm") {
    some(mask) =>
      frame <= width and mask.starts_with("P6\n{width} 1\n") and mask.size == 11 + 3 * width
    none => frame > width
  })
}

test "whatever fails, a folder with a master has just that dissolve's frames" with scenarios {
  with_tool(() => {
    expect run_command("three masks").exit_code == 0
    simulate(() => { _ = run_command("two masks") })
    expect is_whole_if_marked()
    expect run_command("two masks").exit_code == 0
    expect read_file_bytes("masks/master.ppm") is not none and is_whole_if_marked()
  })
}

fn in_the_way(path: Str) -> Text {
  "\"{path}\" has a mask's name, but isn't a mask: move it, or choose another folder"
}

test "a folder of footage is refused, and the footage is kept" with scenarios {
  with_tool(() => {
    write_file("dream.scene", "size 8 4\nframes 3\nstart point 0 0\n")
    write_file("footage/frame_00029.ppm", "P6\n2 1\n255\nAmzAmy")
    write_file("footage/frame_00030.ppm", "P6\n2 1\n255\nAmzAmx")
    expect_refusal("dream.scene footage", 2, in_the_way("footage/frame_00029.ppm"))
  })
}

test "a scene that's named like the master is kept" with scenarios {
  with_tool(() => {
    write_file(
      "masks/master.ppm",
      "size 10 1\nframes 5\nstart point 0 0\nbarrier point 4 0\nprotect point 1 0\n",
    )

    expect_refusal("masks/master.ppm masks", 2, in_the_way("masks/master.ppm"))
    expect run_command("masks/master.ppm elsewhere") == CommandResult {
      stdout: """
        frame    removed       gone
            1          2          2
            2          2          4
            3          2          6
            4          2          8
            5          2         10
        sealed areas: frames 2 to 4
        sealed areas are rushed, leaving 1px of the open picture for the final frame: try 'at 4 unprotected'
        protected shape on line 5: frame 5

        """,
    }
  })
}

test "a scene that's named almost like a frame can be run from the folder again" with scenarios {
  with_tool(() => {
    dream = "size 8 4\nframes 3\nstart point 0 0\n"
    write_file("masks/frame_0001.ppm", dream)
    for _ in 0..2 {
      expect run_command("masks/frame_0001.ppm masks") == CommandResult {
        stdout: """
          frame    removed       gone
              1         10         10
              2         11         21
              3         11         32

          """,
      }

      expect read_file("masks/frame_0001.ppm") == dream
    }
  })
}

// The names that have a form are the masks', in alphabetical order.
table Name | text: Str          | form: Form? {
  first    | "frame_00001.ppm"  | :frame
  third    | "frame_00003.ppm"  | :frame
  highest  | "frame_65536.ppm"  | :frame
  master   | "master.ppm"       | :master
  short    | "frame_0001.ppm"   | none
  long     | "frame_000001.ppm" | none
  zero     | "frame_00000.ppm"  | none
  too_high | "frame_65537.ppm"  | none
  capital  | "Master.ppm"       | none
  backup   | "master.ppm.bak"   | none
}

type Form = frame | master | color | gray_frame | tinted_master | cut_short | empty | folder

fn put(path: Str, form: Form) {
  match form {
    :frame => write_file(path, concat(["P6\n1 2\n255\n", [0, 0, 0, 255, 255, 255]]))
    :master => write_file(path, "P6\n1 2\n65535\nabababcdcdcd")
    :color => write_file(path, concat(["P6\n1 2\n255\n", [0, 0, 0, 255, 0, 255]]))
    :gray_frame => write_file(path, "P6\n1 2\n255\naaabbb")
    :tinted_master => write_file(path, "P6\n1 2\n65535\nabababcdcdce")
    :cut_short => write_file(path, concat(["P6\n1 2\n255\n", [0, 0, 0]]))
    :empty => write_file(path, "")
    :folder => main_host().edit_disk(disk => {
      for folder in [path.cut('/').0, path] { disk.folders[folder] = true }
    })
  }
}

// An item with no form is the mask that belongs under its name, or else a frame.
data Item { name: Name, form: Form? }
type Items = List<Item> where it.size <= 6

test "whatever the folder holds, a run replaces just the masks, or changes nothing" (items: Items)
    with scenarios {
  with_tool(() => {
    forms = Map.of(items, item => (item.name, item.form else item.name.form else Form.frame))
    for name, form in forms { put("masks/{name.text}", form) }
    first_other = Name.all.first_where(name => {
      name.form is some(right) and forms.get(name) is some(form) and form != right
    })

    if first_other is some(name) {
      expect_refusal("two masks", 2, in_the_way("masks/{name.text}"))
      return
    }

    var (files, folders) = on_disk()
    expect run_command("two masks").exit_code == 0
    after = on_disk()

    // Those are the files of a run into an empty folder, and all that didn't have a mask's name.
    expect run_command("two fresh").exit_code == 0
    for name in Name.all {
      if name.form is not none { _ = files.swap_remove("masks/{name.text}") }
    }

    for name in ["frame_00001.ppm", "frame_00002.ppm", "master.ppm"] {
      files["masks/{name}"] = read_file_bytes("fresh/{name}") else panic("it was just saved")
    }

    folders["masks"] = true
    expect after == (files, folders)
  })
}

test "a mistake in the scene comes before a file that's in the way" with scenarios {
  with_tool(() => {
    put("masks/master.ppm", :empty)
    write_file("walled", "size 3 1\nframes 1\nstart point 0 0\nbarrier point 1 0")
    expect_no_change(() => { expect run_command("walled masks").exit_code == 1 })
  })
}

test "on a disk that ignores case, a picture is in the way whatever its name's case"
    with scenarios {
  with_tool(() => {
    main_host().edit_disk(disk => { disk.ignores_case = true })
    name = each("Master.ppm", "FRAME_00002.PPM")
    put("masks/frame_00001.ppm", :frame)
    put("masks/{name}", :color)
    expect_refusal("two masks", 2, in_the_way("masks/{name.lower_ascii()}"))
  })
}

test "whatever fails, a folder with a picture in the way is left as it was" with scenarios {
  with_tool(() => {
    expect run_command("three masks").exit_code == 0
    put("masks/frame_00002.ppm", :color)
    expect_no_change(() => simulate(() => { expect run_command("two masks").exit_code != 0 }))
  })
}

test "a picture that arrives while the masks are being saved is kept" with scenarios {
  with_tool(() => {
    set_disk_fault(:slow(100ms))
    running = start_command("three masks")
    wait_for(60s, () => read_file_bytes("masks/frame_00001.ppm") is not none)
    path = each("masks/frame_00003.ppm", "masks/master.ppm")
    write_file(path, "hers")
    expect running.wait_for_exit(60s) == 2
    expect read_file(path) == "hers"
  })
}

fn write_dream() {
  write_file(
    "shot/dream.scene",
    """
      size 8 4
      frames 8
      start point 0 0
      at 6 0% of eyes
      protect face: matte her face.pgm  # painted by hand
      protect eyes: matte art/eyes.pgm
      at 2 unprotected
      at 3 50% of face
      at 4 100% of face
      """,
  )

  write_file(
    "shot/her face.pgm",
    """
      P2
      # her face
      8 4
      255
      0 0 0 255 255 255 127 0
      0 0 128 255 255 255 200 0
      0 0 0 255 255 255 0 0
      0 0 0 0 255 255 0 0
      """,
  )

  write_file(
    "shot/art/eyes.pgm",
    "P2 8 4 1\n0 0 0 0 0 0 0 0\n0 0 0 1 0 1 0 0\n0 0 0 0 0 0 0 0\n0 0 0 0 0 0 0 0\n",
  )
}

test "a painted face is spared, and her eyes are held by name" with scenarios {
  with_tool(() => {
    write_dream()
    expect run_command("shot/dream.scene masks") == CommandResult {
      stdout: """
        frame    removed       gone
            1          9          9
            2         10         19
            3          6         25
            4          5         30
            5          0         30
            6          0         30
            7          1         31
            8          1         32
        protected shape face on line 5: frames 3 to 4
        protected shape eyes on line 6: frames 7 to 8

        """,
    }

    eyes = List.filled_by(3 * 32, at => if at / 3 is 11 | 13 { u8(255) } else { u8(0) })
    for frame in 4..=6 {
      expect read_file_bytes("masks/frame_0000{frame}.ppm") == concat(["P6\n8 4\n255\n", eyes])
    }
  })
}

test "a matte may be deep, in color or plain" with scenarios {
  with_tool(() => {
    write_file("deep.pgm", "P5\n8 1\n32382\n!!!~???@!~!!!!!!")
    write_file("color.ppm", "P6 8 1 126\n   }  ???!!!??@ ~~!!!!!!")
    write_file("plain.ppm", "P3\n8 1\n2\n0 0 0  2 0 0  2 1 0  1 1 1  0 0 0  0 0 0  0 2 2  2 2 2\n")
    write_file(
      "kinds.scene",
      """
        size 8 1
        frames 5
        start point 0 0
        protect deep-16: matte deep.pgm
        protect color: matte color.ppm
        protect plain: matte plain.ppm
        at 1 0% of deep-16
        at 2 0% of color
        at 3 0% of plain
        at 4 0% of plain
        """,
    )

    expect run_command("kinds.scene masks") == CommandResult {
      stdout: """
        frame    removed       gone
            1          3          3
            2          1          4
            3          2          6
            4          0          6
            5          2          8
        protected shape deep-16 on line 4: frame 2
        protected shape color on line 5: frame 3
        protected shape plain on line 6: frame 5

        """,
    }
  })
}

test "mattes of other sizes start, seal and protect a draft" with scenarios {
  with_tool(() => {
    write_file("left.pgm", "P2 4 1 1 1 0 0 0\n")
    write_file("wall.pgm", "P2 16 4 1\n" + "0 0 0 0 1 0 0 0 0 0 0 0 0 0 0 0\n".repeat(4))
    write_file("corner.pgm", "P2 3 2 1\n0 0 0\n0 0 1\n")
    write_file(
      "draft.scene",
      """
        size 8 2
        frames 4
        start matte left.pgm
        barrier matte wall.pgm
        protect matte corner.pgm
        at 1 6px
        at 3 unprotected
        """,
    )

    expect run_command("draft.scene masks") == CommandResult {
      stdout: """
        frame    removed       gone
            1          6          6
            2          3          9
            3          4         13
            4          3         16
        sealed areas: frames 2 to 3
        protected shape on line 5: frame 4

        """,
    }
  })
}

test "a matte that can't be used is refused, and nothing changes" with scenarios {
  with_tool(() => {
    write_file("short.pgm", "P5\n60000 60000\n126\n~~~~")
    write_file("over.pgm", "P2 1 1 1 2")
    write_file("blank.pgm", "P2 2 1 2 0 1")
    (matte, exit_code, message) = each(
      ("short.pgm", 2, "\"./short.pgm\" is cut off"),
      ("over.pgm", 2, "\"./over.pgm\" has a value above its maximum"),
      ("two", 2, "\"./two\" isn't a PGM or PPM picture"),
      ("/lost.pgm", 2, "\"/lost.pgm\": no such file or folder"),
      ("blank.pgm", 1, "bad:4: that matte has nothing painted"),
      (
        "lost.pgm\nstart",
        1,
        "bad:5: expected point, rectangle, circle, ellipse, ring, line, polygon or matte, but the line ended",
      ),
      ("lost.pgm\nat 2 5% of face", 1, "bad:5: no protected shape is named 'face'"),
    )

    role = each("start", "barrier", "protect")
    write_file("bad", "size 8 4\nframes 3\nstart point 0 0\n{role} matte {matte}\n")
    expect_refusal("bad masks", exit_code, message)
  })
}

fn among_masks(matte: Str, mask: Str) -> Text {
  "the matte \"{matte}\" is the mask \"{mask}\", which this run would remove: use a copy, or choose another folder"
}

test "an earlier frame can be a matte, but not for a run that would remove it" with scenarios {
  with_tool(() => {
    write_dream()
    expect run_command("shot/dream.scene masks").exit_code == 0
    write_file(
      "shot/again.scene",
      "size 8 4\nframes 4\nstart point 7 3\nprotect matte ../masks/frame_00002.ppm\nat 2 unprotected\n",
    )

    expect_refusal(
      "shot/again.scene masks",
      2,
      among_masks("shot/../masks/frame_00002.ppm", "masks/frame_00002.ppm"),
    )
    expect run_command("shot/again.scene elsewhere") == CommandResult {
      stdout: """
        frame    removed       gone
            1          9          9
            2         10         19
            3          6         25
            4          7         32
        protected shape on line 4: frames 3 to 4

        """,
    }
  })
}

// The scene's first matte is a copy of a mask, in the same folder.
fn write_scene_with_copy(lines: Str) {
  write_file("masks/copy.ppm", read_file_bytes("masks/frame_00002.ppm") else panic("it was saved"))
  write_file("again", "size 3 1\nframes 2\nstart point 0 0\nprotect matte masks/copy.ppm\n{lines}")
}

test "any mask is kept that's used as any kind of shape" with scenarios {
  with_tool(() => {
    expect run_command("three masks").exit_code == 0
    mask = each("masks/frame_00001.ppm", "masks/frame_00002.ppm", "masks/master.ppm")
    write_scene_with_copy("{each("start", "barrier", "protect")} matte {mask}")
    expect_refusal("again masks", 2, among_masks("./{mask}", mask))
  })
}

test "a copy of a mask is a matte like any other, even in the folder" with scenarios {
  with_tool(() => {
    expect run_command("three masks").exit_code == 0
    write_scene_with_copy("")
    matte = read_file_bytes("masks/copy.ppm")
    expect run_command("again masks").exit_code == 0
    expect read_file_bytes("masks/copy.ppm") == matte
  })
}

test "whatever fails, a mask that's used as a matte is kept" with scenarios {
  with_tool(() => {
    expect run_command("three masks").exit_code == 0
    write_scene_with_copy("protect matte masks/frame_00002.ppm")
    expect_no_change(() => simulate(() => { expect run_command("again masks").exit_code != 0 }))
  })
}

test "two eyes that share a name are held as a pair" with scenarios {
  with_tool(() => {
    write_file(
      "eyes.scene",
      """
        size 10 4
        frames 8
        start point 0 0
        protect face: rectangle 2 0 7 3
        protect eyes: rectangle 3 1 2 1
        protect eyes: rectangle 6 1 2 1
        at 2 unprotected
        at 4 100% of face
        at 5 0% of eyes
        at 6 75% of eyes
        """,
    )

    expect run_command("eyes.scene masks") == CommandResult {
      stdout: """
        frame    removed       gone
            1          9          9
            2         10         19
            3          8         27
            4          9         36
            5          0         36
            6          3         39
            7          0         39
            8          1         40
        protected shape face on line 4: frames 3 to 4
        protected shape eyes on lines 5, 6: frames 6 to 8

        """,
    }

    eyes = List.filled_by(3 * 40, at => if at / 3 is 13 | 14 | 16 | 17 { u8(255) } else { u8(0) })
    for frame in 4..=5 {
      expect read_file_bytes("masks/frame_0000{frame}.ppm") == concat(["P6\n10 4\n255\n", eyes])
    }

    // A mask is kept even if it's only a later part of a shape.
    write_file(
      "again.scene",
      """
        size 10 4
        frames 4
        start point 0 0
        protect her: point 9 3
        protect her: matte masks/frame_00004.ppm
        """,
    )

    expect_refusal(
      "again.scene masks",
      2,
      among_masks("./masks/frame_00004.ppm", "masks/frame_00004.ppm"),
    )
  })
}

test "a shape's parts may be painted or typed, and may overlap" with scenarios {
  with_tool(() => {
    write_file(
      "first.pgm",
      "P2 8 4 1\n0 0 1 1 1 0 0 0\n0 0 1 1 1 0 0 0\n0 0 0 1 0 0 0 0\n0 0 0 0 0 0 0 0\n",
    )
    write_file("last.pgm", "P2 4 2 1\n0 0 1 0\n0 0 1 0\n")
    write_file(
      "moving.scene",
      """
        size 8 4
        frames 5
        at 3 50% of face
        protect face: matte first.pgm
        # she turns her head
        protect face: matte last.pgm
        start point 0 0
        at 2 unprotected
        protect face: rectangle 5 2 2 2
        """,
    )

    expect run_command("moving.scene masks") == CommandResult {
      stdout: """
        frame    removed       gone
            1          8          8
            2          9         17
            3          8         25
            4          3         28
            5          4         32
        protected shape face on lines 4, 6, 9: frames 3 to 5

        """,
    }
  })
}

test "each name has one line in the report, and so has each line without one" with scenarios {
  with_tool(() => {
    write_file(
      "pairs.scene",
      """
        size 12 1
        frames 6
        start point 0 0
        protect point 2 0
        protect point 3 0
        protect hands: point 5 0
        protect hands: point 11 0
        protect eyes: point 9 0
        protect eyes: point 7 0
        protect eyes: point 7 0
        at 1 unprotected
        at 3 0% of hands
        at 4 100% of hands
        """,
    )

    expect run_command("pairs.scene masks") == CommandResult {
      stdout: """
        frame    removed       gone
            1          6          6
            2          1          7
            3          1          8
            4          2         10
            5          1         11
            6          1         12
        protected shape on line 4: frame 2
        protected shape on line 5: frame 3
        protected shape hands on lines 6, 7: frame 4
        protected shape eyes on lines 8, 9, 10: frames 5 to 6

        """,
    }
  })
}

test "a shape can be timed though one of its parts has no pixels of its own" with scenarios {
  with_tool(() => {
    write_file(
      "veil.scene",
      """
        size 8 2
        frames 4
        start point 0 0
        protect eyes: rectangle 6 0 2 1
        protect eyes: rectangle 1 0 3 1
        protect veil: rectangle 5 0 3 2
        at 1 unprotected
        at 2 50% of eyes
        at 3 100% of eyes
        """,
    )

    expect run_command("veil.scene masks") == CommandResult {
      stdout: """
        frame    removed       gone
            1          7          7
            2          2          9
            3          1         10
            4          6         16
        protected shape eyes on lines 4, 5: frames 2 to 3
        protected shape veil on line 6: frame 4

        """,
    }
  })
}

test "a shape whose parts are all inside later shapes can't be timed" with scenarios {
  with_tool(() => {
    hidden = """
      size 8 2
      frames 2
      start point 0 0
      protect eyes: point 4 0
      protect eyes: point 6 0
      protect face: rectangle 4 0 4 2
      """
    write_file("hidden.scene", hidden)
    expect run_command("hidden.scene masks") == CommandResult {
      stdout: """
        frame    removed       gone
            1          8          8
            2          8         16
        protected shape eyes on lines 4, 5: wholly inside later shapes
        protected shape face on line 6: frame 2

        """,
    }

    write_file("timed.scene", "{hidden}\nat 1 50% of eyes\n")
    expect_refusal(
      "timed.scene masks",
      1,
      "timed.scene:7: that shape is wholly inside later shapes, so it has no pixels of its own to time",
    )
  })
}

test "a part that covers nothing is a mistake on its own line" with scenarios {
  with_tool(() => {
    (shape, complaint) = each(
      ("point 50 1", "that shape is off the picture"),
      ("matte blank.pgm", "that matte has nothing painted"),
    )

    write_file("blank.pgm", "P2 1 1 1 0")
    write_file(
      "off.scene",
      """
        size 8 4
        frames 4
        start point 0 0
        protect eyes: point 3 1
        protect eyes: point 5 1
        protect eyes: {shape}
        """,
    )

    expect_refusal("off.scene masks", 1, "off.scene:6: {complaint}")
  })
}

test "a part that comes after another shape is refused, and nothing changes" with scenarios {
  with_tool(() => {
    write_file(
      "split.scene",
      """
        size 12 1
        frames 12
        start point 0 0
        protect eyes: point 9 0
        protect hand: point 3 0
        protect eyes: point 6 0
        """,
    )

    expect_refusal(
      "split.scene masks",
      1,
      "split.scene:6: another shape comes between the parts of 'eyes': put the lines of 'eyes' together",
    )
  })
}

test "a binary matte with Windows line ends is refused, and nothing changes" with scenarios {
  with_tool(() => {
    write_file("windows.scene", "size 4 1\nframes 4\nstart point 3 0\nprotect matte face.pgm\n")
    write_file(
      "face.pgm",
      each(concat(["P5\r\n4 1\r\n255\r\n", [255, 0, 0, 0]]), concat(["P5\r\n4 1\r\n126\r\n~!!!"])),
    )

    expect_refusal(
      "windows.scene masks",
      2,
      "\"./face.pgm\" looks damaged by Windows line ends: save it again with a line feed alone after its maximum",
    )
  })
}

test "a binary matte's lines may end with returns, and a plain one's as on Windows" with scenarios {
  with_tool(() => {
    write_file("return.pgm", "P5\r4 1\r126\r\n!~~")
    write_file("plain.pgm", "P2\r\n4 1\r\n1\r\n0 0 0 1\r\n")
    write_file(
      "sound.scene",
      """
        size 4 1
        frames 3
        start point 0 0
        protect face: matte return.pgm
        protect eye: matte plain.pgm
        at 1 unprotected
        """,
    )

    expect run_command("sound.scene masks") == CommandResult {
      stdout: """
        frame    removed       gone
            1          2          2
            2          1          3
            3          1          4
        protected shape face on line 4: frame 2
        protected shape eye on line 5: frame 3

        """,
    }
  })
}

test "a folder that ends in /. is saved to, and a mask in it that's a matte is kept"
    with scenarios {
  with_tool(() => {
    (folder, plainly) = each(("masks/.", "masks"), ("./.", "."))
    expect run_command("three {folder}") == CommandResult {
      stdout: """
        frame    removed       gone
            1          1          1
            2          1          2
            3          1          3

        """,
    }

    mask = "{plainly}/frame_00002.ppm"
    write_file("again.scene", "size 4 1\nframes 2\nstart point 0 0\nprotect matte {mask}\n")
    matte = "./{mask.trim_prefix("./")}"  // The message leaves out a second ./
    for spelling in [folder, plainly] {
      expect_refusal("again.scene {spelling}", 2, among_masks(matte, mask))
    }
  })
}

table Ending | text: Str {
  slash      | "/"
  dot        | "/."
}

type Endings = List<Ending> where it.size <= 4
type Holding = nothing | masks | picture | matte

// Runs a scene into a folder that holds this, and then says what came of it.
fn run_into(folder: Str, holding: Holding) -> (Int?, Text, Map<Text, List<u8>>) {
  main_host().edit_disk(disk => {
    disk.files.retain((path, _) => not path.starts_with("shot/"))
    disk.folders.retain((path, _) => not path.starts_with("shot"))
  })

  if holding is not :nothing { expect run_command("three shot/masks").exit_code == 0 }
  if holding is :picture { put("shot/masks/master.ppm", :color) }
  start = if holding is :matte { "matte shot/masks/frame_00001.ppm" } else { "point 0 0" }
  write_file("scene", "size 2 1\nframes 2\nstart {start}\n")
  outcome = run_command("scene {folder}")
  (outcome.exit_code, outcome.stdout, on_disk().0)
}

test "however a folder is spelled, a run does the same to it" (endings: [Endings; 3])
    with scenarios {
  with_tool(() => {
    [first, second, last] = endings.map(list => list.map(ending => ending.text).join("")) else {
      panic("there are three")
    }

    holding = each(Holding.all)
    expect run_into(".{first}/shot{second}/masks{last}", holding) == run_into("shot/masks", holding)
  })
}

test "a scene that was typed on Windows protects an oval, a ring, a line and a polygon"
    with scenarios {
  with_tool(() => {
    lines = [
      "\u{feff}# Typed on Windows",
      "size 24 8",
      "frames\t5",
      "",
      "start point 23 7",
      "protect oval: ellipse 3 2 3 2",
      "protect hoop: ring 10 2 2 1",
      "protect cane: line 2 15 2 19 2  # three rows",
      "protect wedge: polygon 10 5 14 5 12 7",
      "at 1 unprotected",
      "at 2 100% of oval",
      "at 3 100% of hoop",
      "at 4 100% of cane",
    ]

    write_file("typed.scene", lines.join("\r\n") + "\r\n")
    expect run_command("typed.scene masks") == CommandResult {
      stdout: """
        frame    removed       gone
            1        135        135
            2         19        154
            3         12        166
            4         17        183
            5          9        192
        protected shape oval on line 6: frame 2
        protected shape hoop on line 7: frame 3
        protected shape cane on line 8: frame 4
        protected shape wedge on line 9: frame 5

        """,
    }
  })
}

test "an amount goes to the nearest pixel, and the frames between are rounded down" with scenarios {
  with_tool(() => {
    write_file(
      "round.scene",
      "size 10 1\nframes 7\ngrain smoke 3\nseed 5\nstart point 0 0\nat 4 25%\nat 2 4.9999%\n",
    )

    expect run_command("round.scene masks") == CommandResult {
      stdout: """
        frame    removed       gone
            1          0          0
            2          0          0
            3          1          1
            4          2          3
            5          2          5
            6          2          7
            7          3         10

        """,
    }
  })
}

test "an area behind two barriers is whole until the one between them is gone" with scenarios {
  with_tool(() => {
    write_file(
      "nested.scene",
      "size 14 1\nframes 14\nstart point 0 0\nbarrier point 3 0\nbarrier point 8 0\nprotect eye: point 12 0\n",
    )

    rows =
      List.filled_by(14, i => "{i + 1}".pad_start(5) + "1".pad_start(11) + "{i + 1}".pad_start(11))
    expect run_command("nested.scene masks") == CommandResult {
      stdout: """
        frame    removed       gone
        {rows.join("\n")}
        sealed areas: frames 5 to 13
        protected shape eye on line 6: frame 14

        """,
    }

    // Frame 9, read as a matte, covers the inner area and nothing else.
    write_file(
      "look.scene",
      """
        size 14 1
        frames 2
        start point 0 0
        protect inner: rectangle 9 0 5 1
        protect left-in-9: matte masks/frame_00009.ppm
        at 1 unprotected
        """,
    )

    expect run_command("look.scene looked") == CommandResult {
      stdout: """
        frame    removed       gone
            1          9          9
            2          5         14
        protected shape inner on line 4: wholly inside later shapes
        protected shape left-in-9 on line 5: frame 2

        """,
    }
  })
}

test "a lost matte comes after the wording, and before the scene's other mistakes" with scenarios {
  with_tool(() => {
    (lines, exit_code, message) = each(
      ("protect point 50 1\nbarrier matte lost.pgm", 2, "\"./lost.pgm\": no such file or folder"),
      ("barrier matte lost.pgm\nframes 4", 1, "bad:5: frames is given twice"),
    )

    write_file("bad", "size 8 4\nframes 3\nstart point 0 0\n{lines}\n")
    expect_refusal("bad masks", exit_code, message)
  })
}

test "a start is only refused if all of it is under a barrier" with scenarios {
  with_tool(() => {
    write_file(
      "under.scene",
      "size 8 4\nframes 3\nstart rectangle 0 0 4 1\nstart point 2 2\nbarrier line 1 2 0 2 3\n",
    )

    expect_refusal("under.scene masks", 1, "under.scene:4: that start is under a barrier")
  })
}

test "a sharp bend in a barrier seals off a few stray pixels" with scenarios {
  with_tool(() => {
    write_file(
      "bend.scene",
      "size 960 540\nframes 1\nstart point 0 0\nbarrier line 1 100 100 800 400 120 200\n",
    )

    expect_refusal(
      "bend.scene masks",
      1,
      "bend.scene: barriers seal off 4px, but only 0px go before the final frame: schedule more by then, or add a start behind them",
    )
  })
}
