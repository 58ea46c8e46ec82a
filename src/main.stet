// tighter-sheets ICONS OUT
//
// Packs the PNG icons in one folder onto sheets, and saves those and their coordinates in another.
import cli
import io
import json
import system
import ./batches
import ./geometry { Offset, SheetSpec, Side }
import ./input
import ./job { Job }
import ./marks { Marks }
import ./output
import ./png
import ./promises
import ./report
import ./versions

// An atlas is only saved if it keeps the rules for the job that was read.
claim before output.save(_, saved) {
  any read_job(_) returned job {
    promises.is_sound(job, saved)
      and promises.keeps_groups(job, saved)
      and any versions.pack_both_ways(given) returned outcome {
        given == job and saved == outcome.atlas
      }
  }
}

claim never uses files except [read_job, output.save]

// Packs the PNG icons in the folder ICONS onto sheets, and saves them in the folder OUT.
data Options {
  icons: cli.File,
  out: cli.File,
  marks: cli.File?,     // a JSON file that lists upright icons and groups
  width: Side = 2048,   // the widest that a sheet may be
  height: Side = 2048,  // the tallest that a sheet may be
  padding: Offset = 1,  // clear pixels on every side of a picture
  rotate: Bool,         // allow quarter turns
}

Options is cli.Cli { icons as "ICONS", out as "OUT" }

table Trouble | exit_code: u8 {
  no_room     | 1
  bad_input   | 2
  not_saved   | 3
  bug         | 4
}

data Failure { trouble: Trouble, message: Text }

fn bad_input(take message: Text) -> Failure { Failure { trouble: :bad_input, message } }

fn read_job(options: Options) -> Job {
  if io.is_within(options.out.path(), options.icons.path()) {
    fail bad_input("OUT can't be in ICONS, or the next run would pack the sheets")
  }

  var icons = input.read_icons(options.icons.path()) catch input.Error(e) {
    fail bad_input(match e {
      :no_icons => "there are no PNG files in {options.icons.text()}"
      :bad_picture(name, reason) => "can't read {name}: {reason}"
    })
  }

  if options.marks is some(file) {
    if io.is_same_file(file.path(), "{options.out.path()}/{output.coordinates_name}") {
      fail bad_input("the coordinates would be saved over {file.text()}")
    }

    Marks.parse(io.read(file.path())).apply(edit icons) catch e {
      fail bad_input(match e {
        io.Error(reason) => "{reason}"
        json.Error(reason) => "{file.text()}: {reason}"
        marks.UnknownIcon(unknown) => "{file.text()}: there's no icon named {unknown.name}"
      })
    }
  }

  spec = SheetSpec { width: options.width, height: options.height, padding: options.padding }
  Job { icons, spec, may_turn: options.rotate }
}

fn run(options: Options) {
  job = read_job(options) catch io.Error(e) { fail bad_input("{e}") }
  outcome = versions.pack_both_ways(job) catch e {
    fail match e {
      batches.NoRoom(problem) => Failure { trouble: :no_room, message: report.no_room(problem) }
      versions.FailedAudit(audit) => Failure { trouble: :bug, message: report.failed_audit(audit) }
    }
  }

  output.save(options.out.path(), outcome.atlas) catch e {
    message: Text = match e {
      io.Error(reason) => "{reason}"
      png.Error(problem) => "can't write a sheet: {problem.reason}"
    }

    fail Failure { trouble: :not_saved, message }
  }

  Console.print(report.summary(outcome))
}

fn main() -> u8 {
  options = cli.read<Options>("tighter-sheets") catch e { return cli.report(e) }
  run(options) catch failure {
    message = system.unquoted_line(failure.message)
    return io.report(failure.trouble.exit_code, "tighter-sheets: {message}")
  }

  0
}
