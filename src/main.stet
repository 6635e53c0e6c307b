// The command line, and all reading and writing of files.
import cli
import cursor { ByteOrder }
import io
import system
import ./binary { GridFile }
import ./blending
import ./changes
import ./geometry { Distance, Rect }
import ./grid_set { GridSet }
import ./line_ends { split_at_returns }
import ./meters { Meters }
import ./points { Direction }
import ./replacing
import ./reports
import ./reversal { Reverser }
import ./seams
import ./slopes { is_steep }
import ./source
import ./steep_grids

// A file is only ever replaced whole, by a call that waits for other runs to finish with it.
claim never uses files except [files.read, io.update]

// Builds, trims, checks and blends nested grids of coordinate shifts, and converts points with
// them.
type Command =
  | build(source: cli.File, Build)  // make a grid file from text
  | dump(file: cli.File)  // print a grid file as text that build reads
  | info(file: cli.File)  // list a file's grids
  | convert(file: cli.File, points: cli.FileOrDash?, Convert)  // convert old points to new ones
  | reverse(file: cli.File, points: cli.FileOrDash?, Convert)  // convert new points to old ones
  | check(file: cli.File, Check)  // find steep grids, and jumps along the edges of grids
  | blend(file: cli.File, grid: List<Text>, Blend)  // mend the jumps along the edges of grids
  | insert(file: cli.File, source: cli.File, Insert)  // add local grids from text to a grid file
  | trim(file: cli.File, Trim)  // cut out a smaller file for one district

data Build {
  out: cli.File,  // the grid file to write
  byte_order: ByteOrder = :little,
}

data Convert {
  show_grid: Bool,  // print the grid that was used after each point
}

data Check {
  tolerance: Length = default_tolerance,  // the largest jump to accept, in meters
}

data Blend {
  out: cli.File,                          // the grid file to write
  width: Length = 0,                      // how far to spread each correction, in meters
  limit: Length = 1,                      // the largest correction to make, in meters
  tolerance: Length = default_tolerance,  // the largest jump to accept, in meters
}

const default_tolerance: Length = 0.001

type Length = Meters where it >= 0, "can't be negative"

data Insert {
  replace: Bool,  // let a grid replace the local grid that has its name
}

data Trim {
  district: (Meters, Meters, Meters, Meters),  // its edges, in old coordinates
  out: cli.File,                               // the grid file to write
}

Command is cli.Cli
Build is cli.Cli { out as "-o --out FILE", byte_order as "--byte-order" }

Check is cli.Cli { tolerance as "--tolerance METERS" }

Blend is cli.Cli {
  out as "-o --out FILE",
  width as "--width METERS",
  limit as "--limit METERS",
  tolerance as "--tolerance METERS"
}

Trim is cli.Cli {
  district as "--district WEST SOUTH EAST NORTH", out as "-o --out FILE"
}

const exit_ok: u8 = 0
const exit_findings: u8 = 1  // The command ran, and refused a point or found a fault.
const exit_failed: u8 = 2

// Why a command couldn't be done.
data Failure { message: Text }

fn failure_in(file: cli.File, reason: Str) -> Failure {
  Failure { message: "{file.text()}: {reason}" }
}

fn decode(file: cli.File, bytes: [u8]) -> GridFile {
  binary.decode(bytes) catch reason { fail failure_in(file, "{reason}") }
}

fn load(file: cli.File) -> GridFile { decode(file, io.read(file.path())) }

fn save(out: cli.File, contents: GridFile, made_from: cli.File) {
  if io.is_same_file(out.path(), made_from.path()) {
    fail failure_in(out, "the output would overwrite the input")
  }

  // Unlike a plain save, this waits for an insert into the same file to finish.
  io.update(out.path(), _ => binary.encode(contents))
}

fn build(source_file: cli.File, options: Build) {
  text = io.read(source_file.path())
  set = source.read_set(text) catch reason { fail failure_in(source_file, "{reason}") }
  save(options.out, GridFile { order: options.byte_order, set }, made_from: source_file)
}

// Inserts all of the source's grids or none. Runs on the same file take turns, so none is lost.
fn insert(file: cli.File, source_file: cli.File, options: Insert) {
  // What's saved is the replace that was asked for, in the byte order that was read.
  claim before binary.encode(contents) {
    last decode returned loaded
      and last source.read_grids returned given
      and contents.order == loaded.order
      and if options.replace {
        replacing.is_replaced(contents.set, loaded.set, given)
          and replacing.keeps_points_outside(contents.set, loaded.set, given)
          and replacing.uses_added_grids(contents.set, loaded.set)
      }
  }

  text = io.read(source_file.path())
  grids = source.read_grids(text) catch reason { fail failure_in(source_file, "{reason}") }
  io.update(file.path(), saved => {
    var contents = decode(file, saved else fail io.error(file.path(), :missing))
    {
      if options.replace {
        contents.set = replacing.replace_grids(contents.set, grids)
      } else {
        for grid in grids { contents.set.insert(grid) }
      }
    } catch reason {
      fail failure_in(source_file, "{reason}")
    }

    binary.encode(contents)
  })
}

fn trim(file: cli.File, options: Trim) {
  // The output has the byte order of the file that was read.
  claim before binary.encode(contents) { last load returned full and contents.order == full.order }

  (west, south, east, north) = options.district
  district = Rect.checked(west.units, south.units, east.units, north.units) else fail Failure {
    message: "a district needs WEST below EAST and SOUTH below NORTH, within 100,000 km of 0",
  }

  full = load(file)
  set = full.set.trimmed(district) catch _ {
    fail failure_in(file, "it covers no area of that district")
  }

  save(options.out, GridFile { order: full.order, set }, made_from: file)
}

// Reads standard input if there's no list. A refused point doesn't stop the rest.
fn convert(direction: Direction, list: cli.FileOrDash?, options: Convert) -> u8 {
  var line_number = 0, exit_code = exit_ok
  io.with_stdout(print => io.reader_or_stdin(list?.path()).each_line(text => {
    for line in split_at_returns(text) {
      line_number += 1
      output = points.convert_line(direction, line, options.show_grid) catch refusal {
        complain("line {line_number}: {refusal}")
        exit_code = exit_findings
        points.refused_line(line)
      }

      print(output)
      print("\n")
    }
  }))

  exit_code
}

fn check_file(file: cli.File, options: Check) -> u8 {
  // Each jump that's over the tolerance gets into the report, and into the exit code.
  claim before reports.describe_jumps(listed, _, _) {
    last load returned loaded
      and seams.lists_every_jump(listed, loaded.set, options.tolerance.units)
  }

  claim if succeeds {
    last load returned loaded
      and (result == 1 or seams.lists_every_jump([], loaded.set, options.tolerance.units))
  }

  // The report names the steep grids, and a file that has one never passes.
  claim before reports.describe_steep_grids(listed) {
    last load returned loaded and steep_grids.names_steep_grids(listed, loaded.set.grids)
  }

  claim if succeeds and result != 1 {
    last load returned loaded and every grid in loaded.set.grids { not is_steep(grid) }
  }

  check_set(load(file).set, options.tolerance.units)
}

fn check_set(set: GridSet, tolerance: Distance) -> u8 {
  claim if succeeds and result != 1 {
    seams.lists_every_jump([], set, tolerance) and every grid in set.grids { not is_steep(grid) }
  }

  found = seams.find_seams(set)
  too_large = found.filter(seam => seam.largest.exceeds(tolerance))
  steep = steep_grids.find_steep_grids(set)
  io.write_stdout(
    reports.describe_jumps(too_large, found.size, tolerance) + reports.describe_steep_grids(steep)
  )
  if too_large.is_empty() and steep.is_empty() { exit_ok } else { exit_findings }
}

fn blend(file: cli.File, names: [Text], options: Blend) -> u8 {
  // What's saved is the blend that was asked for, in the byte order that was read.
  claim before binary.encode(contents) {
    last load returned loaded
      and contents.order == loaded.order
      and blending.is_blend(contents.set, loaded.set, blending.Request {
        names,
        limit: options.limit.units,
        width: options.width.units,
      })
  }

  // A refusal prints nothing.
  claim before io.write_stdout(_) { save returned _ }

  // The exit code is the one that `check` gives for what was saved.
  claim if succeeds {
    last save(_, contents, _) returned _
      and last check_set(checked, tolerance) returned code
      and checked == contents.set
      and tolerance == options.tolerance.units
      and result == code
  }

  // So a file with a jump or a steep grid never passes.
  claim if succeeds and result != 1 {
    last save(_, contents, _) returned _
      and seams.lists_every_jump([], contents.set, options.tolerance.units)
      and every grid in contents.set.grids { not is_steep(grid) }
  }

  surveyed = load(file)
  request = blending.Request { names, limit: options.limit.units, width: options.width.units }
  blended = GridFile {
    order: surveyed.order,
    set: blending.blend(surveyed.set, request) catch reason { fail failure_in(file, "{reason}") },
  }

  save(options.out, blended, made_from: file)

  summaries = blending.chosen_grids(surveyed.set, names)
    .map(at => changes.summarize(surveyed.set.grids[at], blended.set.grids[at]))
  io.write_stdout(reports.describe_changes(summaries))

  // The output isn't read back, since another run may have replaced it by now.
  check_set(blended.set, options.tolerance.units)
}

fn run(command: Command) -> u8 {
  match command {
    :build(source_file, options) => build(source_file, options)
    :dump(file) => io.write_stdout(source.write_set(load(file).set))
    :info(file) => io.write_stdout(reports.describe(load(file)))
    :check(file, options) => return check_file(file, options)
    :blend(file, names, options) => return blend(file, names, options)
    :insert(file, source_file, options) => insert(file, source_file, options)
    :trim(file, options) => trim(file, options)
    :convert(file, list, options) => return convert(:old_to_new(load(file).set), list, options)
    :reverse(file, list, options) =>
      return convert(:new_to_old(Reverser(load(file).set)), list, options)
  }

  exit_ok
}

fn complain(message: Str) { Log.line("shiftgrid: {system.unquoted_line(message)}") }

fn main() -> u8 {
  command = cli.read<Command>("shiftgrid") catch e { return cli.report(e) }
  run(command) catch failure {
    match failure {
      Failure(known) => complain(known.message)
      io.Error(error) => complain("{error.unquoted()}")
    }

    exit_failed
  }
}
