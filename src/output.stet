// Saves a dissolve's masks in a folder.
import io
import ./masks { Dissolve }
import ./ppm
import ./schedule { Frame }
import ./shapes { Canvas }

const master_name = "master.ppm"

fn frame_name(frame: Frame) -> Text { "frame_{frame.zero_pad(5)}.ppm" }

fn is_frame_name(name: Str) -> Bool {
  digits = name.strip_prefix("frame_")?.strip_suffix(".ppm") else return false
  digits.to_int() is some(number) and Frame.of(number) is some(frame) and frame_name(frame) == name
}

fn kind_named(name: Str) -> ppm.Kind? {
  if name == master_name { :master } else if is_frame_name(name) { :frame } else { none }
}

fn path_in(folder: Path, name: Str) -> Path { "{folder}/{name}" }

// Whether the file has a mask's name, and what was read of it shows that it has that mask's form.
spec fn is_known_mask(folder: Path, path: Path) -> Bool {
  any name: Text {
    path == path_in(folder, name) and kind_named(name) is some(kind) and every contents: List<u8> {
      if io.holds(path.display(), contents) { ppm.is_mask(contents, kind) }
    }
  }
}

// An earlier run's masks are removed first, since any that stayed would play as part of this
// dissolve. The master is the first to go and the last to come, so a folder that has one is whole.
pub fn save(dissolve: Dissolve, canvas: Canvas, folder: Path) {
  // Only masks are removed.
  claim before io.remove(path, _) { is_known_mask(folder, path) }
  claim never uses files except [files.read, io.make_folders, io.lock, io.remove, io.save]

  io.make_folders(folder)
  _lock = io.lock("{folder}/")
  io.remove("{folder}/{master_name}")
  for name in io.list_names(folder) {
    if is_frame_name(name) { io.remove("{folder}/{name}") }
  }

  for frame in 1..=dissolve.schedule.frames() {
    io.save("{folder}/{frame_name(frame)}", ppm.black_and_white(canvas, dissolve.mask(frame)))
  }

  io.save("{folder}/{master_name}", ppm.grayscale(canvas, dissolve.master()))
}

test "only a name that this program writes counts as a frame" {
  expect is_frame_name(each("frame_00001.ppm", "frame_65536.ppm"))
  expect not is_frame_name(
    each("frame_1.ppm", "frame_00000.ppm", "frame_+0001.ppm", "frame_00001.png")
  )
}
