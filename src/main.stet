// The command line: arguments, input, output and exit codes.
import cli
import cores
import io
import system
import ./answer
import ./chart { HeadingCount, Side }
import ./forecast { max_minutes }
import ./invent
import ./owners { ThreadCount }
import ./post_office { Capacity }
import ./quick_file
import ./report
import ./route { Leg, reaches_goal }
import ./search { Tuning }
import ./voyage { Voyage }
import ./voyage_file

// Finds a ship's earliest route through changing winds.
type Command =
  // print the route for a voyage in a file or on standard input
  | route(file: cli.File?, RouteOptions)
  | invent(InventOptions)  // print a made-up voyage

data RouteOptions {
  headings: HeadingCount = 8,  // how many headings the ship steers: 8, 16 or 32
  berth: Berth = 0,  // the minute from which the berth at the goal is free
  threads: ThreadCount?,  // how many threads search, if not one for each core, up to 64
  tile: Side?,  // the side of a square of cells that has one owner, if not to suit the chart
  mailbox: Capacity = 4096,  // how many candidates a mailbox holds
  verify: Bool,  // also check, slowly, that no route is earlier, or that there is none
  no_traffic: Bool,  // print only the route, or that there is none
}

// With a `Minute`, the message for a negative number would give the range of a u32.
type Berth = Int where 0 <= it <= max_minutes

data InventOptions {
  width: Side = 200,   // cells from west to east
  height: Side = 150,  // cells from north to south
  seed: Int = 1,       // the same seed gives the same sea
}

Command is cli.Cli
RouteOptions is cli.Cli { berth as "--berth MINUTE" }
InventOptions is cli.Cli

// Past this many threads, waking one of them was measured to cost far more.
const max_default_threads = 64

const exit_no_route = 1
const exit_bad_input = 2
const exit_lost_output = 3

fn main() -> u8 {
  command = cli.read<Command>("voyage") catch e { return cli.report(e) }
  match command {
    :route(file, options) => print_route(file, options)
    :invent(InventOptions { width, height, seed }) => {
      print(voyage_file.format(invent.voyage(width, height, seed)), 0)
    }
  }
}

fn print_route(file: cli.File?, options: RouteOptions) -> u8 {
  // The limit that the post office keeps is the one that the user gave.
  claim before post_office.PostOffice.new(_, limits, _) { limits.candidates == options.mailbox }

  // If it exits with 0 or 1, it has printed the search's answer for the voyage that it read, on the
  // headings and with the berth that were asked for. The ship can do what that says, and with
  // --verify, it can do no better.
  claim if result == 0 or result == exit_no_route {
    any voyage_for(_, _) returned voyage {
      any answer.find(_, _, _) returned (said, _) {
        voyage.ship.headings == options.headings
          and voyage.berth == options.berth
          and io.printed() is some(output)
          and report.shows_answer(output, said, options.headings, not options.no_traffic)
          and (result == 0) == (said is :found(_))
          and said.is_fair(voyage)
          and (not options.verify or said.is_best(voyage))
      }
    }
  }

  // With --verify, it says that no route reaches the goal only if none does, whatever the berth.
  claim if result == exit_no_route and options.verify {
    any voyage_for(_, _) returned voyage {
      io.printed() is some(output)
        and if report.no_route.bytes.is_prefix_of(output) {
          every legs: List<Leg> { not reaches_goal(voyage, legs) }
        }
    }
  }

  voyage = voyage_for(file, options) catch e { return report_error(exit_bad_input, "{e}") }

  tuning = Tuning {
    threads: options.threads else min(cores.count(), max_default_threads),
    tile_cells: options.tile,
    mailbox_capacity: options.mailbox,
  }

  (best, traffic) = answer.find(voyage, tuning, options.verify)
  text = report.text(best, traffic, options.headings, has_traffic: not options.no_traffic)
  proof report.says_no_route(text, best, options.headings, not options.no_traffic)
  print(text, if best is :found(_) { 0 } else { exit_no_route })
}

type BadInput { message: Text }

BadInput is Shown {
  fn text(self) -> Text { @message }
}

fn voyage_for(file: cli.File?, options: RouteOptions) -> Voyage {
  Voyage { ..read_voyage(file, options.headings), berth: u32(options.berth) }
}

// A plain file is read in place. Anything else can only be read once, and so is kept in memory.
fn read_voyage(file: cli.File?, headings: HeadingCount) -> Voyage {
  claim if succeeds { result.ship.headings == headings }

  if open_plain_file(file) is some(opened) {
    // If the file changes meanwhile, the first gives up and the second starts again.
    return quick_file.read(:file(opened), headings: headings)
      else parse(opened.read_all(), headings)
  }

  input = io.reader_or_stdin(file?.path()).read_all()
  quick_file.read(:memory(input), headings: headings) else parse(input, headings)
}

fn open_plain_file(file: cli.File?) -> io.File? {
  named = file else return io.open_stdin()
  if io.stat(named.path())?.kind == :file { io.open(named.path()) } else { none }
}

fn parse(input: [u8], headings: HeadingCount) -> Voyage {
  text = input.utf8() else fail BadInput { message: "the input isn't UTF-8" }
  voyage_file.parse(text, headings) catch e {
    fail BadInput { message: "line {e.line}: {e.message}" }
  }
}

fn print(text: Str, exit_code: u8) -> u8 {
  io.with_stdout(add => add(text)) catch e {
    return report_error(exit_lost_output, "the output is incomplete: {e}")
  }

  exit_code
}

fn report_error(exit_code: u8, message: Str) -> u8 {
  io.report(exit_code, "voyage: {system.unquoted_line(message)}")
}
