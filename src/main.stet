// tighter-sheets ICONS OUT
//
// Packs the PNG icons in one folder onto sheets, and saves those and their coordinates in another.
import cli
import io
import json
import system
import ./atlas { Atlas }
import ./batches
import ./geometry { Offset, SheetSpec, Side }
import ./input
import ./job { Job }
import ./marks { Marks }
import ./output
import ./png
import ./promises
import ./report
import ./versions

// An atlas is only saved if it keeps the rules for the job that the command line asks for.
claim before output.save(folder, saved) {
  any cli.read<Options>(_, _, _, _, _) returned options {
    folder == options.out.path()
      and any read_job(asked) returned job { asked == options and is_packing_of(job, saved) }
  }
}

spec fn is_packing_of(job: Job, saved: Atlas) -> Bool {
  promises.is_sound(job, saved)
    and promises.keeps_groups(job, saved)
    and any versions.pack_both_ways(given) returned outcome {
      given == job
        and saved == outcome.atlas
        and (outcome.version == :shelves or promises.stores_once(job, saved))
    }
}

// Whatever happens to the job on the way, the coordinates don't go against the file of marks.
claim before output.save(_, saved) {
  every Marks.parse(_) returned marked { marked.are_kept_by(saved.frames) }
}

claim never uses files except [read_job, output.save]

// Packs the PNG icons in the folder ICONS onto sheets, and saves them in the folder OUT.
data Options {
  icons: cli.File,
  out: cli.File,
  marks: cli.File?,     // a JSON file that lists upright icons and groups
  width: Side = 2048,   // the widest that a sheet may be
  height: Side = 2048,  // the tallest that a sheet may be
  padding: Offset = 1,  // clear pixels on every side of a picture
  rotate: Bool,         // allow quarter turns
}

Options is cli.Cli { icons as "ICONS", out as "OUT" }

table Trouble | exit_code: u8 {
  no_room     | 1
  bad_input   | 2
  bad_output  | 3
  bug         | 4
}

data Failure { trouble: Trouble, message: Text }

fn bad_input(take message: Text) -> Failure { Failure { trouble: :bad_input, message } }

fn read_job(options: Options) -> Job {
  claim never uses files except [files.read]
  claim if succeeds {
    result.spec
        == SheetSpec { width: options.width, height: options.height, padding: options.padding }
      and result.may_turn == options.rotate
  }

  claim if succeeds {
    any input.read_icons(folder) returned icons {
      folder == options.icons.path() and marks.have_same_pictures(result.icons, icons)
    }
  }

  // A file of marks is read if one is named, and all that it says is in the job.
  claim if succeeds and options.marks is some(file) {
    any io.read(path, _) returned contents {
      path == file.path() and Marks.parse(contents) returned _
    }
  }

  claim if succeeds {
    every Marks.parse(_) returned marked {
      marked.name_only(result.icons) and every icon in result.icons { marked.are_on(icon) }
    }
  }

  claim if succeeds and options.marks is none {
    every icon in result.icons { icon.is_unmarked() }
  }

  if io.is_within(options.out.path(), options.icons.path()) {
    fail bad_input("OUT can't be in ICONS, or the next run would pack the sheets")
  }

  var icons = input.read_icons(options.icons.path()) catch input.Error(e) {
    fail bad_input(match e {
      :no_icons => "there are no PNG files in {options.icons.text()}"
      :bad_picture(name, reason) => "can't read {name}: {reason}"
    })
  }

  if options.marks is some(file) {
    if io.is_same_file(file.path(), "{options.out.path()}/{output.coordinates_name}") {
      fail bad_input("the coordinates would be saved over {file.text()}")
    }

    Marks.parse(io.read(file.path())).apply(edit icons) catch e {
      fail bad_input(match e {
        io.Error(reason) => "{reason}"
        json.Error(reason) => "{file.text()}: {reason}"
        marks.UnknownIcon(unknown) => "{file.text()}: there's no icon named {unknown.name}"
      })
    }
  }

  spec = SheetSpec { width: options.width, height: options.height, padding: options.padding }
  Job { icons, spec, may_turn: options.rotate }
}

fn run(options: Options) {
  claim succeeds == output.save returned _
  claim output.save.calls.size <= 1

  // A job that was packed is never given up without trying to save it.
  claim after versions.pack_both_ways(_) returned _ { output.save called }

  job = read_job(options) catch io.Error(e) { fail bad_input("{e}") }
  outcome = versions.pack_both_ways(job) catch e {
    fail match e {
      batches.NoRoom(problem) => Failure { trouble: :no_room, message: report.no_room(problem) }
      versions.FailedAudit(audit) => Failure { trouble: :bug, message: report.failed_audit(audit) }
    }
  }

  output.save(options.out.path(), outcome.atlas) catch e {
    message: Text = match e {
      io.Error(reason) => "{reason}"
      png.Error(problem) => "can't write a sheet: {problem.reason}"
      output.NotTidied(problem) =>
        "the new sheets and coordinates are saved, but old sheets may be left: {problem.cause}"
    }

    fail Failure { trouble: :bad_output, message }
  }

  Console.print(report.summary(outcome))
}

fn main() -> u8 {
  options = cli.read<Options>("tighter-sheets") catch e { return cli.report(e) }
  run(options) catch failure {
    message = system.unquoted_line(failure.message)
    return io.report(failure.trouble.exit_code, "tighter-sheets: {message}")
  }

  0
}
