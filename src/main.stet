// chartfit BRIEF FOLDER
//
// The only module that touches files. It exits with 1 if a size was refused, with 2 if the brief
// can't be used, and with 3 if the output couldn't be written.
import cli
import io
import system
import ./brief
import ./chart { AdSize, Chart }
import ./compose
import ./report { Entry }
import ./sheet
import ./svg

// Recomposes one chart for every ad size in BRIEF, a JSON file, and saves them in FOLDER as SVG.
data Options { brief: cli.File, folder: cli.File }

Options is cli.Cli { brief as "BRIEF", folder as "FOLDER" }

fn svg_path(folder: Path, name: Str) -> Path { "{folder}/{name}.svg" }

fn is_an_output(file: Path, sizes: [AdSize], folder: Path) -> Bool {
  io.is_same_file(file, svg_path(folder, brief.sheet_name))
    or sizes.any(size => io.is_same_file(file, svg_path(folder, size.name)))
}

// The old contact sheet goes first and the new one comes last, so a sheet always describes the ads
// beside it, even after a run that was cut short.
fn deliver(chart: Chart, entries: [Entry], folder: Path) {
  io.make_folders(folder)
  _lock = io.lock("{folder}/")
  io.remove(svg_path(folder, brief.sheet_name))
  for entry in entries {
    file = svg_path(folder, entry.size.name)
    match entry.outcome {
      :made(composition) => io.save(file, svg.ad_file(chart.headline, composition.ad))
      :refused(_) => io.remove(file)  // An earlier run's ad could be shipped with old numbers.
    }
  }

  io.save(svg_path(folder, brief.sheet_name), sheet.draw(chart, entries))
  io.write_stdout(report.text(chart, entries))
}

fn report_error(exit_code: u8, message: Str) -> u8 {
  io.report(exit_code, "chartfit: {system.unquoted_line(message)}")
}

fn main() -> u8 {
  options = cli.read<Options>("chartfit") catch e { return cli.report(e) }
  source = io.read(options.brief.path()) catch e { return report_error(2, "{e}") }
  job = brief.parse(source) catch mistake { return report_error(2, mistake.message) }
  is_in_the_way = is_an_output(options.brief.path(), job.sizes, options.folder.path()) catch e {
    return report_error(3, "{e}")
  }

  if is_in_the_way { return report_error(2, "the output would replace the brief") }

  entries = job.sizes.map(size => Entry { size, outcome: compose.fit(job.chart, size) })
  deliver(job.chart, entries, options.folder.path()) catch e { return report_error(3, "{e}") }

  if entries.any(entry => entry.is_refused()) { 1 } else { 0 }
}
