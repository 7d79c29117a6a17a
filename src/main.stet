// callshare COMMAND CALL
//
// Reads a description of a video call, and says what video its viewer gets.
import cli
import io
import system
import ./brief
import ./call { Call, Kbps }
import ./call_file
import ./compare { is_exact }
import ./ladder { Ladder }
import ./legacy
import ./needs
import ./report

// Divides a viewer's bandwidth among the video streams of a call, which is described in JSON.
data Options { command: Command }

type Command =
  | pick(call: cli.File, kbps: Kbps)  // show what the viewer gets at one speed
  | ladder(call: cli.File)            // list the upgrades, and the speed that each needs
  // list the speeds at which the old formula differs, in full or with --brief
  | compare(call: cli.File, CompareOptions)
  | needs(call: cli.File)  // list the speed from which each person's need is met

data CompareOptions {
  brief: Bool,  // leave out the people, and join ranges that touch and have the same verdict
}

Options is cli.Cli { command as "COMMAND" }

type BadCall { message: Text }

fn read_call(file: cli.File) -> Call {
  source = io.read(file.path()) catch e { fail BadCall { message: "{e}" } }
  call_file.decode(source) catch e { fail BadCall { message: "{file}: {e}" } }
}

fn print(text: Str) { io.with_stdout(add => add(text)) }

// Says whether all that has been printed is the exact comparison for this call's visible people.
// whole_call.stet proves that the whole call has the same ranges and verdicts.
spec fn has_printed_comparison(call: Call) -> Bool {
  any compare.differences(ladder) returned found {
    ladder.call == call.without_hidden()
      and is_exact(ladder, compare.speeds_of(found))
      and io.printed() == report.comparison_text(ladder.call, found)
  }
}

// Says whether all that has been printed is the brief form of that comparison.
spec fn has_printed_brief_comparison(call: Call) -> Bool {
  any compare.differences(ladder) returned found {
    ladder.call == call.without_hidden() and any brief.join(_) returned ranges {
      brief.is_brief_form(found, ranges)
        and brief.is_joined(ranges)
        and is_exact(ladder, ranges.map(range => range.speeds))
        and io.printed() == report.brief_text(ranges)
    }
  }
}

fn run(command: Command) {
  claim if succeeds and command is :compare(_, options) and not options.brief {
    any read_call(_) returned call { has_printed_comparison(call) }
  }

  claim if succeeds and command is :compare(_, options) and options.brief {
    any read_call(_) returned call { has_printed_brief_comparison(call) }
  }

  // A command may ask the C function about thousands of speeds, and each answer takes time and
  // memory for everyone that it's about. So it's never about someone who's hidden.
  claim before legacy.select(asked, _) {
    every person in asked.people { person.tile is not :hidden }
  }

  // What's proved of the ladder's selection is true of the one that `pick` shows.
  claim before report.selection_text(shown, bandwidth, selection) {
    command is :pick(_, kbps)
      and bandwidth == kbps
      and selection == Ladder(shown).select(kbps)
      and any read_call(_) returned call { shown == call }
  }

  // `needs` shows all of the needs in the call that was read, with their exact speeds.
  claim before report.needs_text(shown, found) {
    needs.lists_every_need(shown, found)
      and (any needs.find(ladder) returned _ {
        ladder.call == shown and every need in found { needs.has_exact_speeds(ladder, need) }
      })
      and any read_call(_) returned call { shown == call }
  }

  // `pick`, `ladder` and `needs` print one text, which is about the call that was read, and nothing
  // else.
  claim if succeeds and command is :pick(_, _) {
    any report.selection_text(_, _, _) returned text { io.printed() == text.bytes }
  }

  claim if succeeds and command is :ladder(_) {
    any report.rungs_text(ladder) returned text {
      io.printed() == text.bytes and any read_call(_) returned call { ladder.call == call }
    }
  }

  claim if succeeds and command is :needs(_) {
    any report.needs_text(_, _) returned text { io.printed() == text.bytes }
  }

  match command {
    :pick(file, kbps) => {
      ladder = Ladder(read_call(file))
      print(report.selection_text(ladder.call, kbps, ladder.select(kbps)))
    }
    :ladder(file) => print(report.rungs_text(Ladder(read_call(file))))
    :compare(file, options) => {
      ladder = Ladder(read_call(file).without_hidden())
      found = compare.differences(ladder)
      if options.brief {
        ranges = brief.join(found)
        proof brief.the_brief_form_is_exact(ladder, found, ranges)
        report.print_brief_ranges(ranges)
      } else {
        report.print_differences(ladder.call, found)
      }
    }
    :needs(file) => {
      ladder = Ladder(read_call(file))
      print(report.needs_text(ladder.call, needs.find(ladder)))
    }
  }
}

fn report_lost_output(e: io.Error) -> u8 {
  io.report(3, "callshare: the output is incomplete: {e}")
}

fn show_help(lines: [LogLine]) -> u8 {
  print(lines.map(line => "{line}\n").join("")) catch e { return report_lost_output(e) }
  0
}

fn main() -> u8 {
  // All of the output is either the help or comes from one call of `run`.
  claim never uses Stdout except [run, show_help, cli.read, cli.report]
  claim run.calls.size + show_help.calls.size <= 1

  // All output goes through a call that notices if it's lost, and the exit code says when it was.
  claim Console.line never called and Console.print never called
  claim (result == 3) == (io.with_stdout failed _)
  claim if result == 0 { io.with_stdout returned _ }

  options = cli.read<Options>("callshare", prints_help: false) catch e {
    return if e.reason is :help { show_help(e.help) } else { cli.report(e) }
  }

  run(options.command) catch failure {
    return match failure {
      BadCall(bad) => io.report(2, "callshare: {system.unquoted_line(bad.message)}")
      io.Error(e) => report_lost_output(e)
    }
  }

  0
}
