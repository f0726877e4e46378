// chartfit BRIEF FOLDER
//
// The only module that touches files. It exits with 1 if a size was refused, with 2 if the brief
// can't be used, and with 3 if the output couldn't be written.
import cli
import io
import system
import ./brief { Brief }
import ./compose
import ./svg

// Recomposes one chart for every ad size in BRIEF, a JSON file, and saves them in FOLDER as SVG.
data Options { brief: cli.File, folder: cli.File }

Options is cli.Cli { brief as "BRIEF", folder as "FOLDER" }

// Returns how many sizes were refused.
fn deliver(job: Brief, folder: Path) -> Int {
  io.make_folders(folder)
  var refused = 0
  for size in job.sizes {
    file: Path = "{folder}/{size.name}.svg"
    match compose.fit(job.chart, size) {
      :made(composition) => io.save(file, svg.ad_file(job.chart.headline, composition.ad))
      :refused(refusal) => {
        io.remove(file)  // An earlier run's ad could otherwise be shipped with old numbers.
        Console.print("{size.name}: refused: {refusal.reason}")
        refused += 1
      }
    }
  }

  refused
}

fn report_error(exit_code: u8, message: Str) -> u8 {
  io.report(exit_code, "chartfit: {system.unquoted_line(message)}")
}

fn main() -> u8 {
  options = cli.read<Options>("chartfit") catch e { return cli.report(e) }
  source = io.read(options.brief.path()) catch e { return report_error(2, "{e}") }
  job = brief.parse(source) catch mistake { return report_error(2, mistake.message) }
  refused = deliver(job, options.folder.path()) catch e { return report_error(3, "{e}") }

  if refused > 0 { 1 } else { 0 }
}
