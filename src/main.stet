// dissolve SCENE FOLDER
import cli
import io
import system
import ./netpbm
import ./output
import ./plan { Plan }
import ./report
import ./scene { Mistake, Scene }

// Makes the masks for a dissolve: master.ppm, and frame_00001.ppm onward.
data Options {
  scene: cli.File,   // the scene file, as README.md describes it
  folder: cli.File,  // where to save the masks, in place of any earlier ones
}

Options is cli.Cli { scene as "SCENE", folder as "FOLDER" }

// All that's ever saved is the plan of the scene that was read, so a refused scene changes no
// files.
claim never uses files except [files.read, output.save]

claim before output.save(dissolve, canvas, _, _) {
  last scene.parse returned described
    and canvas == described.canvas
    and last Plan.new(asked) returned planned
    and asked == Scene { ..described, mattes: asked.mattes }
    and dissolve == planned.dissolve
}

// The plan's mattes are the pictures that were read.
claim before Plan.new(asked) {
  every _, matte in asked.mattes {
    any netpbm.read_matte(_) returned found { found == matte }
  }
}

// Saving spares every matte that was read.
claim before output.save(_, _, _, mattes) {
  every netpbm.read_matte(path) returned _ { mattes.has(path) }
}

// The editor's mattes may be anywhere, and they're only read.
fn matte_path(scene_file: cli.File, file: Str) -> Path {
  if file.starts_with("/") { return system.any_path(file) }
  system.any_path("{scene_file.setting().parent_folder()}/{file}")
}

fn run(options: Options) {
  var described = scene.parse(io.read_text(options.scene.path()))
  var matte_paths = List<Path>()
  for file in described.matte_files() {
    path = matte_path(options.scene, file)
    described.mattes[file] = netpbm.read_matte(path)
    matte_paths.push(path)
  }

  planned = Plan(described)
  output.save(planned.dissolve, described.canvas, options.folder.path(), matte_paths)
  io.write_stdout(report.describe(described, planned))
}

fn report_mistake(file: cli.File, mistake: Mistake) -> u8 {
  place = if mistake.line is some(line) { "{file.text()}:{line}" } else { "{file.text()}" }
  io.report(1, "dissolve: {system.unquoted_line("{place}: {mistake.message}")}")
}

fn report_bad_matte(bad: netpbm.BadMatte) -> u8 {
  io.report(2, "dissolve: {system.unquoted_line("\"{bad.path}\" {bad.flaw.message}")}")
}

fn report_other_file(path: Str) -> u8 {
  problem = "\"{path}\" has a mask's name, but isn't a mask"
  io.report(2, "dissolve: {system.unquoted_line(problem)}: move it, or choose another folder")
}

fn report_matte_among_masks(used: output.MatteAmongMasks) -> u8 {
  problem = "the matte \"{used.matte}\" is the mask \"{used.mask}\", which this run would remove"
  io.report(2, "dissolve: {system.unquoted_line(problem)}: use a copy, or choose another folder")
}

fn main() -> u8 {
  options = cli.read<Options>("dissolve") catch e { return cli.report(e) }
  run(options) catch failure {
    return match failure {
      Mistake(mistake) => report_mistake(options.scene, mistake)
      netpbm.BadMatte(bad) => report_bad_matte(bad)
      output.NotAMask(other) => report_other_file(other.path)
      output.MatteAmongMasks(used) => report_matte_among_masks(used)
      io.Error(e) => io.report(2, "dissolve: {e}")
    }
  }

  0
}
