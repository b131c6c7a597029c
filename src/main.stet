// dissolve SCENE FOLDER
import cli
import io
import system
import ./output
import ./plan { Plan }
import ./report
import ./scene { Mistake }

// Makes the masks for a dissolve: master.ppm, and frame_00001.ppm onward.
data Options {
  scene: cli.File,   // the scene file, as README.md describes it
  folder: cli.File,  // where to save the masks, in place of any earlier ones
}

Options is cli.Cli { scene as "SCENE", folder as "FOLDER" }

// All that's ever saved is the plan of the scene that was read, so a refused scene changes no
// files.
claim never uses files except [files.read, output.save]

claim before output.save(dissolve, canvas, _) {
  last scene.parse returned described
    and canvas == described.canvas
    and last Plan.new(asked) returned planned
    and asked == described
    and dissolve == planned.dissolve
}

fn run(options: Options) {
  described = scene.parse(io.read_text(options.scene.path()))
  planned = Plan(described)
  output.save(planned.dissolve, described.canvas, options.folder.path())
  io.write_stdout(report.describe(described, planned))
}

fn report_mistake(file: cli.File, mistake: Mistake) -> u8 {
  place = if mistake.line is some(line) { "{file.text()}:{line}" } else { "{file.text()}" }
  io.report(1, "dissolve: {system.unquoted_line("{place}: {mistake.message}")}")
}

fn report_other_file(path: Str) -> u8 {
  problem = "\"{path}\" has a mask's name, but isn't a mask"
  io.report(2, "dissolve: {system.unquoted_line(problem)}: move it, or choose another folder")
}

fn main() -> u8 {
  options = cli.read<Options>("dissolve") catch e { return cli.report(e) }
  run(options) catch failure {
    return match failure {
      Mistake(mistake) => report_mistake(options.scene, mistake)
      output.NotAMask(other) => report_other_file(other.path)
      io.Error(e) => io.report(2, "dissolve: {e}")
    }
  }

  0
}
