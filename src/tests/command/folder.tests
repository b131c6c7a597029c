// What a run replaces in its folder, what's in the way there, and how the folder may be spelled.
import server/scenarios {
  CommandResult, check_concurrent, main_host, read_file, read_file_bytes, run_command,
  set_disk_fault, start_command, wait_for, write_file,
}
import /src/main { expect_no_change, expect_refusal, on_disk, with_tool }
import ./mattes { among_masks }

test "a shorter dissolve leaves no old frames, and other files stay" with scenarios {
  with_tool(() => {
    expect run_command("three masks").exit_code == 0
    write_file("masks/frame_3.ppm", "hers")
    expect run_command("two masks").exit_code == 0
    expect read_file_bytes("masks/frame_00003.ppm") is none
    expect read_file("masks/frame_3.ppm") == "hers"
  })
}

test "two runs into one folder don't mix their masks" with scenarios {
  with_tool(() => check_concurrent("two masks", "three masks"))
}

// Whether the folder has no master, or else has just the frames that belong to its master.
fn is_whole_if_marked() -> Bool {
  master = read_file_bytes("masks/master.ppm") else return true
  width = if master.starts_with("P6\n2 1\n") { 2 } else { 3 }
  [1, 2, 3].all(frame => match read_file_bytes("masks/frame_0000{frame}.ppm") {
    some(mask) =>
      frame <= width and mask.starts_with("P6\n{width} 1\n") and mask.size == 11 + 3 * width
    none => frame > width
  })
}

test "whatever fails, a folder with a master has just that dissolve's frames" with scenarios {
  with_tool(() => {
    expect run_command("three masks").exit_code == 0
    simulate(() => { _ = run_command("two masks") })
    expect is_whole_if_marked()
    expect run_command("two masks").exit_code == 0
    expect read_file_bytes("masks/master.ppm") is not none and is_whole_if_marked()
  })
}

fn in_the_way(path: Str) -> Text {
  "\"{path}\" has a mask's name, but isn't a mask: move it, or choose another folder"
}

test "a folder of footage is refused, and the footage is kept" with scenarios {
  with_tool(() => {
    write_file("dream.scene", "size 8 4\nframes 3\nstart point 0 0\n")
    write_file("footage/frame_00029.ppm", "P6\n2 1\n255\nAmzAmy")
    write_file("footage/frame_00030.ppm", "P6\n2 1\n255\nAmzAmx")
    expect_refusal("dream.scene footage", 2, in_the_way("footage/frame_00029.ppm"))
  })
}

test "a scene that's named like the master is kept" with scenarios {
  with_tool(() => {
    write_file(
      "masks/master.ppm",
      "size 10 1\nframes 5\nstart point 0 0\nbarrier point 4 0\nprotect point 1 0\n",
    )

    expect_refusal("masks/master.ppm masks", 2, in_the_way("masks/master.ppm"))
    expect run_command("masks/master.ppm elsewhere") == CommandResult {
      stdout: """
        frame    removed       gone
            1          2          2
            2          2          4
            3          2          6
            4          2          8
            5          2         10
        sealed areas: frames 2 to 4
        sealed areas are rushed, leaving 1px of the open picture for the final frame: try 'at 4 unprotected'
        protected shape on line 5: frame 5

        """,
    }
  })
}

test "a scene that's named almost like a frame can be run from the folder again" with scenarios {
  with_tool(() => {
    dream = "size 8 4\nframes 3\nstart point 0 0\n"
    write_file("masks/frame_0001.ppm", dream)
    for _ in 0..2 {
      expect run_command("masks/frame_0001.ppm masks") == CommandResult {
        stdout: """
          frame    removed       gone
              1         10         10
              2         11         21
              3         11         32

          """,
      }

      expect read_file("masks/frame_0001.ppm") == dream
    }
  })
}

// The names that have a form are the masks', in alphabetical order.
table Name | text: Str          | form: Form? {
  first    | "frame_00001.ppm"  | :frame
  third    | "frame_00003.ppm"  | :frame
  highest  | "frame_65536.ppm"  | :frame
  master   | "master.ppm"       | :master
  short    | "frame_0001.ppm"   | none
  long     | "frame_000001.ppm" | none
  zero     | "frame_00000.ppm"  | none
  too_high | "frame_65537.ppm"  | none
  capital  | "Master.ppm"       | none
  backup   | "master.ppm.bak"   | none
}

type Form = frame | master | color | gray_frame | tinted_master | cut_short | empty | folder

fn put(path: Str, form: Form) {
  match form {
    :frame => write_file(path, concat(["P6\n1 2\n255\n", [0, 0, 0, 255, 255, 255]]))
    :master => write_file(path, "P6\n1 2\n65535\nabababcdcdcd")
    :color => write_file(path, concat(["P6\n1 2\n255\n", [0, 0, 0, 255, 0, 255]]))
    :gray_frame => write_file(path, "P6\n1 2\n255\naaabbb")
    :tinted_master => write_file(path, "P6\n1 2\n65535\nabababcdcdce")
    :cut_short => write_file(path, concat(["P6\n1 2\n255\n", [0, 0, 0]]))
    :empty => write_file(path, "")
    :folder => main_host().edit_disk(disk => {
      for folder in [path.cut('/').0, path] { disk.folders[folder] = true }
    })
  }
}

// An item with no form is the mask that belongs under its name, or else a frame.
data Item { name: Name, form: Form? }
type Items = List<Item> where it.size <= 6

test "whatever the folder holds, a run replaces just the masks, or changes nothing" (items: Items)
    with scenarios {
  with_tool(() => {
    forms = Map.of(items, item => (item.name, item.form else item.name.form else Form.frame))
    for name, form in forms { put("masks/{name.text}", form) }
    first_other = Name.all.first_where(name => {
      name.form is some(right) and forms.get(name) is some(form) and form != right
    })

    if first_other is some(name) {
      expect_refusal("two masks", 2, in_the_way("masks/{name.text}"))
      return
    }

    var (files, folders) = on_disk()
    expect run_command("two masks").exit_code == 0
    after = on_disk()

    // Those are the files of a run into an empty folder, and all that didn't have a mask's name.
    expect run_command("two fresh").exit_code == 0
    for name in Name.all {
      if name.form is not none { _ = files.swap_remove("masks/{name.text}") }
    }

    for name in ["frame_00001.ppm", "frame_00002.ppm", "master.ppm"] {
      files["masks/{name}"] = read_file_bytes("fresh/{name}") else panic("it was just saved")
    }

    folders["masks"] = true
    expect after == (files, folders)
  })
}

test "a mistake in the scene comes before a file that's in the way" with scenarios {
  with_tool(() => {
    put("masks/master.ppm", :empty)
    write_file("walled", "size 3 1\nframes 1\nstart point 0 0\nbarrier point 1 0")
    expect_no_change(() => { expect run_command("walled masks").exit_code == 1 })
  })
}

test "on a disk that ignores case, a picture is in the way whatever its name's case"
    with scenarios {
  with_tool(() => {
    main_host().edit_disk(disk => { disk.ignores_case = true })
    name = each("Master.ppm", "FRAME_00002.PPM")
    put("masks/frame_00001.ppm", :frame)
    put("masks/{name}", :color)
    expect_refusal("two masks", 2, in_the_way("masks/{name.lower_ascii()}"))
  })
}

test "whatever fails, a folder with a picture in the way is left as it was" with scenarios {
  with_tool(() => {
    expect run_command("three masks").exit_code == 0
    put("masks/frame_00002.ppm", :color)
    expect_no_change(() => simulate(() => { expect run_command("two masks").exit_code != 0 }))
  })
}

test "a picture that arrives while the masks are being saved is kept" with scenarios {
  with_tool(() => {
    set_disk_fault(:slow(100ms))
    running = start_command("three masks")
    wait_for(60s, () => read_file_bytes("masks/frame_00001.ppm") is not none)
    path = each("masks/frame_00003.ppm", "masks/master.ppm")
    write_file(path, "hers")
    expect running.wait_for_exit(60s) == 2
    expect read_file(path) == "hers"
  })
}

test "a folder that ends in /. is saved to, and a mask in it that's a matte is kept"
    with scenarios {
  with_tool(() => {
    (folder, plainly) = each(("masks/.", "masks"), ("./.", "."))
    expect run_command("three {folder}") == CommandResult {
      stdout: """
        frame    removed       gone
            1          1          1
            2          1          2
            3          1          3

        """,
    }

    mask = "{plainly}/frame_00002.ppm"
    write_file("again.scene", "size 4 1\nframes 2\nstart point 0 0\nprotect matte {mask}\n")
    matte = "./{mask.trim_prefix("./")}"  // The message leaves out a second ./
    for spelling in [folder, plainly] {
      expect_refusal("again.scene {spelling}", 2, among_masks(matte, mask))
    }
  })
}

table Ending | text: Str {
  slash      | "/"
  dot        | "/."
}

type Endings = List<Ending> where it.size <= 4
type Holding = nothing | masks | picture | matte

// Runs a scene into a folder that holds this, and then says what came of it.
fn run_into(folder: Str, holding: Holding) -> (Int?, Text, Map<Text, List<u8>>) {
  main_host().edit_disk(disk => {
    disk.files.retain((path, _) => not path.starts_with("shot/"))
    disk.folders.retain((path, _) => not path.starts_with("shot"))
  })

  if holding is not :nothing { expect run_command("three shot/masks").exit_code == 0 }
  if holding is :picture { put("shot/masks/master.ppm", :color) }
  start = if holding is :matte { "matte shot/masks/frame_00001.ppm" } else { "point 0 0" }
  write_file("scene", "size 2 1\nframes 2\nstart {start}\n")
  outcome = run_command("scene {folder}")
  (outcome.exit_code, outcome.stdout, on_disk().0)
}

test "however a folder is spelled, a run does the same to it" (endings: [Endings; 3])
    with scenarios {
  with_tool(() => {
    [first, second, last] = endings.map(list => list.map(ending => ending.text).join("")) else {
      panic("there are three")
    }

    holding = each(Holding.all)
    expect run_into(".{first}/shot{second}/masks{last}", holding) == run_into("shot/masks", holding)
  })
}
