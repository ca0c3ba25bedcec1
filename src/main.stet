// stormwater [--size] CITY PLAN
import cli
import io
import system
import ./plan { Plan }
import ./report
import ./review { Review, is_review_of }
import ./sizing { Sizing }
import ./standards { Standards }

const plan_passes: u8 = 0
const plan_fails: u8 = 1
const bad_input: u8 = 2
const lost_output: u8 = 3

// Reviews a drainage plan against a city's stormwater standards. Exits with 0 if every outlet
// passes, 1 if any fails, and 2 if the plan can't be reviewed.
data Options {
  size: Bool,      // also propose sizes that would pass, which doesn't change the exit code
  city: cli.File,  // the city's design storm and tables, as JSON
  plan: cli.File,  // the areas, features and outlets, as JSON
}

Options is cli.Cli { city as "CITY", plan as "PLAN" }

fn complain(exit_code: u8, message: Str) -> u8 {
  io.report(exit_code, "stormwater: {system.unquoted_line(message)}")
}

fn refuse(file: cli.File, problem: Str) -> u8 { complain(bad_input, "{file.text()}: {problem}") }

// Sizing reviews other plans too, so the claims about the verdict name this call.
fn review_as_drawn(plan: Plan, standards: Standards) -> Review {
  claim if succeeds { is_review_of(result, plan, standards) }
  claim fails == (Review.of failed _)

  Review.of(plan, standards)
}

spec fn has_printed_proposal(report_text: Text) -> Bool {
  any Sizing.of(_, _) returned sizing {
    any report.sizing_text(reported) returned text {
      identical(reported, sizing) and io.printed() == report_text.bytes + ['\n'] + text.bytes
    }
  }
}

fn main() -> u8 {
  // Scripts take the exit code as the verdict, whatever sizing proposes.
  claim every review_as_drawn(_, _) returned review {
    result == 3 or result == (if review.passes() { 0 } else { 1 })
  }

  claim if review_as_drawn failed _ { result == 2 }

  // It withholds a verdict only for a reason.
  claim (result == 3) == (io.write_stdout failed _)
  claim result <= 1
    or result == 3
    or cli.read failed _
    or io.read failed _
    or Standards.from_json failed _
    or Plan.from_json failed _
    or review_as_drawn failed _

  // Given a valid command line, it gives a verdict only once it has printed that review's report.
  // With `--size`, a blank line and the whole proposal follow.
  claim result >= 2 or cli.read failed _ or any review_as_drawn(_, _) returned review {
    any report.text(reported) returned text {
      identical(reported, review) and any cli.read<Options>(_) returned named {
        if named.size { has_printed_proposal(text) } else { io.printed() == text.bytes }
      }
    }
  }

  // What's reviewed is just what was read from the two files that the command line names.
  claim before review_as_drawn(reviewed, _) {
    any Plan.from_json(source) returned parsed {
      identical(parsed, reviewed) and any cli.read<Options>(_) returned named {
        any io.read(path, _) returned contents { path == named.plan.path() and contents == source }
      }
    }
  }

  claim before review_as_drawn(_, applied) {
    any Standards.from_json(source) returned parsed {
      identical(parsed, applied) and any cli.read<Options>(_) returned named {
        any io.read(path, _) returned contents { path == named.city.path() and contents == source }
      }
    }
  }

  // What's sized is what was reviewed.
  claim before Sizing.of(sized, applied) {
    any review_as_drawn(reviewed, standards_used) returned _ {
      identical(sized, reviewed) and identical(applied, standards_used)
    }
  }

  options = cli.read<Options>("stormwater") catch e { return cli.report(e) }
  city_json = io.read(options.city.path()) catch e { return complain(bad_input, "{e.unquoted()}") }
  plan_json = io.read(options.plan.path()) catch e { return complain(bad_input, "{e.unquoted()}") }

  standards = Standards.from_json(city_json) catch e { return refuse(options.city, "{e}") }
  plan = Plan.from_json(plan_json) catch e { return refuse(options.plan, "{e}") }
  review = review_as_drawn(plan, standards) catch e { return refuse(options.plan, "{e}") }

  var output = report.text(review)
  if options.size {
    sizing = Sizing.of(plan, standards) catch _ { panic("a plan that has a review can be sized") }
    output += "\n" + report.sizing_text(sizing)
  }

  // The other ways to print would end the program with 141 if the reader had gone.
  io.write_stdout(output) catch e {
    return complain(lost_output, "the report is incomplete: {e}")
  }

  if review.passes() { plan_passes } else { plan_fails }
}
