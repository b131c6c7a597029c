// Saves a dissolve's masks in a folder.
import io
import ./masks { Dissolve }
import ./ppm
import ./schedule { Frame }
import ./shapes { Canvas }

const master_name = "master.ppm"

fn frame_name(frame: Frame) -> Text { "frame_{frame.zero_pad(5)}.ppm" }

fn is_frame_name(name: Str) -> Bool {
  digits = name.strip_prefix("frame_")?.strip_suffix(".ppm") else return false
  digits.to_int() is some(number) and Frame.of(number) is some(frame) and frame_name(frame) == name
}

fn kind_named(name: Str) -> ppm.Kind? {
  if name == master_name { :master } else if is_frame_name(name) { :frame } else { none }
}

// "{folder}/{name}" would be invalid for a folder that ends in /., since /./ is a marker in a Path.
fn path_in(folder: Path, name: Str) -> Path {
  folder.inside(name) else panic("a mask's name is a plain one")
}

// Something of the editor's that's in the way.
pub data NotAMask { path: Text }

// A matte that this run uses, and the earlier mask that's the same file.
pub data MatteAmongMasks { matte: Text, mask: Text }

// Whether the file has a mask's name, and what was read of it shows that it has that mask's form.
spec fn is_known_mask(folder: Path, path: Path) -> Bool {
  any name: Text {
    path == path_in(folder, name) and kind_named(name) is some(kind) and every contents: List<u8> {
      if io.holds(path.display(), contents) { ppm.is_mask(contents, kind) }
    }
  }
}

// Lists the masks' names alphabetically, which puts the master last. It fails at the first thing
// that has a mask's name but isn't one.
fn earlier_masks(folder: Path) -> List<Text> {
  claim never uses files except [files.read]
  claim if succeeds {
    every name in result { is_known_mask(folder, path_in(folder, name)) }
  }

  var masks = List<Text>()

  // On a disk that ignores case, Master.ppm is in the way of master.ppm.
  for name in io.list_names(folder).map(listed => listed.lower_ascii()).sorted() {
    kind = kind_named(name) else continue
    path = path_in(folder, name)
    found = io.stat_no_follow(path) else continue
    if found.kind is not :file or not ppm.holds_mask(io.open(path), kind) {
      fail NotAMask { path: path.display() }
    }

    masks.push(name)
  }

  masks
}

// Compares the files themselves, since many paths and links may lead to one.
fn refuse_if_matte(mask: Path, mattes: [Path]) {
  claim if succeeds {
    every matte in mattes { io.is_same_file(mask, matte) returned false }
  }

  for matte in mattes {
    if io.is_same_file(mask, matte) {
      fail MatteAmongMasks { matte: matte.display(), mask: mask.display() }
    }
  }
}

// An earlier run's masks are removed first, since any that stayed would play as part of this
// dissolve. The master is the first to go and the last to come, so a folder that has one is whole.
pub fn save(dissolve: Dissolve, canvas: Canvas, folder: Path, mattes: [Path]) {
  // Only masks are removed, and nothing is replaced.
  claim before io.remove(path, _) { is_known_mask(folder, path) }
  claim never uses files except [
    files.read,
    io.Folder.open_or_create,
    io.Folder.lock,
    io.sync,
    io.remove,
    io.save_new,
  ]

  // None of the run's mattes is removed.
  claim before io.remove(path, _) {
    every matte in mattes { io.is_same_file(path, matte) returned false }
  }

  // A folder that's refused is left as it was.
  claim if fails NotAMask(_) or fails MatteAmongMasks(_) {
    io.remove never called and io.save_new never called
  }

  _lock = io.Folder.open_or_create(folder).lock()
  earlier = earlier_masks(folder)
  for done, name in earlier {
    invariant every checked in earlier[..done] {
      every matte in mattes {
        io.is_same_file(path_in(folder, checked), matte) returned false
      }
    }

    refuse_if_matte(path_in(folder, name), mattes)
  }

  io.sync(folder)  // A run that was killed may have removed the master, but not yet for good.
  for name in reverse earlier { io.remove(path_in(folder, name)) }
  for frame in 1..=dissolve.schedule.frames() {
    io.save_new(
      path_in(folder, frame_name(frame)),
      ppm.black_and_white(canvas, dissolve.mask(frame)),
    )
  }

  io.save_new(path_in(folder, master_name), ppm.grayscale(canvas, dissolve.master()))
}

test "only a name that this program writes counts as a frame" {
  expect is_frame_name(each("frame_00001.ppm", "frame_65536.ppm"))
  expect not is_frame_name(
    each("frame_1.ppm", "frame_00000.ppm", "frame_+0001.ppm", "frame_00001.png")
  )
}
