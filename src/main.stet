// finality [SCENARIO] [--seed N] [--trace]
//
// Plays a scenario, audits the honest offices' records, and prints the titles and the evidence.
import cli
import io
import system
import ./report
import ./scenario { Scenario }
import ./simulation

// Simulates land offices that vote on title changes, and names any that break the voting rules.
data Options {
  file: cli.File?,  // the scenario to play, or else it's read from standard input
  seed: Int = 1,    // decides which messages are lost, and the order of the rest
  trace: Bool,      // print what's justified and final after each round
}

Options is cli.Cli { file as "SCENARIO" }

data BadInput { message: Text }

fn read_scenario(file: cli.File?) -> Scenario {
  input = io.reader_or_stdin(file?.path()).read_all() catch e { fail BadInput { message: "{e}" } }
  text = input.utf8() else fail BadInput { message: "the scenario isn't UTF-8" }
  scenario.parse(text) catch e { fail BadInput { message: e.text() } }
}

// Exits with 1 if finality ever conflicted, with 2 if the scenario or an option is wrong, and with
// 101 if any output was lost.
fn main() -> u8 {
  // The exit code says whether finality conflicts in the one run that was played, at an inquiry or
  // at the end, unless its output was lost.
  claim simulation.play.calls.size <= 1
  claim if result == 1 { simulation.play returned _ }
  claim if result == 101 { Stdout.flush returned :failed(_) }
  claim every simulation.play(_, _, _) returned run {
    result == 101
      or (result == 1 and (run.has_conflict() or any held in run.inquiries { held.has_conflict() }))
      or (result == 0
        and not (run.has_conflict() and run.has_no_collision())
        and every held in run.inquiries { not (held.has_conflict() and held.has_no_collision()) })
  }

  // A run only exits with 0 or 1 if it has printed its report, and all that it printed was written.
  claim after simulation.play(_, _, _) returned _ { report.render returned _ }
  claim after report.render(_, _, _) returned whole {
    Console.print(whole.trim_suffix("\n")) called
  }

  claim if result <= 1 {
    after Console.print(_) returned _ { Stdout.flush returned :done }
  }

  // The audit that's put into words is that run's, and accuses none of the scenario's honest
  // offices.
  claim before report.render(shown_plan, _, shown) {
    (last simulation.Simulation.audit returned found and identical(found, shown))
      and every office, _ in shown.accusations { shown_plan.colluders.has(office) }
  }

  // Nor does any inquiry that's put into words.
  claim before report.render(shown_plan, run, _) {
    every held in run.inquiries {
      every office, _ in held.findings.accusations { shown_plan.colluders.has(office) }
    }
  }

  options = cli.read<Options>("finality") catch e { return cli.report(e) }
  plan = read_scenario(options.file) catch e {
    return io.report(2, "finality: {system.unquoted_line(e.message)}")
  }

  played = simulation.play(plan, options.seed, so_far => {
    if options.trace { Console.print(report.progress(plan.roster, so_far)) }
  })

  if options.trace and played.round > 0 { Console.print("") }

  findings = played.audit()
  Console.print(report.render(plan, played, findings).trim_suffix("\n"))

  // The runtime only reports lost output if main returns 0. A flush also fails for an earlier loss.
  if Stdout.flush() is :failed(_) {
    return io.report(101, "The program couldn't write its standard output.")
  }

  had_conflict = played.inquiries.any(inquiry => inquiry.findings.conflict is not none)
  if had_conflict or findings.conflict is not none { 1 } else { 0 }
}
