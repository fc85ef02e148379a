// platecost [--exact] [--plan PLAN] FILE...
//
// This is the only module that reads files or prints.
import cli
import io
import printf
import system
import ./costing
import ./kitchen { Kitchen }
import ./plans
import ./report { Style }
import ./sections { Mistake, Source }
import ./service

type Files = List<cli.File> where it.size > 0

// Costs one portion of each recipe, from files of prices, conversions and recipes.
data Options {
  exact: Bool,      // show exact fractions, with no rounding
  plan: cli.File?,  // print what to prep and order for this plan, in place of the costs
  files: Files,
}

Options is cli.Cli { plan as "--plan PLAN", files as "FILE" }

table Failure          | exit_code: u8 {
  some_recipes_refused | 1
  some_lines_left_out  | 1
  bad_input            | 2
  output_lost          | 3
}

fn stop(failure: Failure, message: Str) -> u8 {
  io.report(failure.exit_code, "platecost: {system.unquoted_line(message)}")
}

fn read_source(file: cli.File) -> Source {
  Source { name: printf.replace_control_chars(file.text()), text: io.read_text(file.path()) }
}

// Fails for the first file that can't be read, after listing the others' lines that can't be.
fn read_sources(files: [cli.File]) -> List<Source> {
  var sources = List<Source>(), errors = List<io.Error>()
  for file in files {
    sources.push(read_source(file)) catch e { errors.push(e) }
  }

  error = errors.first() else return sources
  print_mistakes(sections.unreadable_lines(sections.split(sources)) catch found { found.all })
  fail error
}

fn print_mistakes(mistakes: [Mistake]) {
  for mistake in mistakes { io.print_error("{mistake.place.label()}: {mistake.message}") }
}

fn main() -> u8 {
  options = cli.read<Options>("platecost", reject_repeats: true) catch e { return cli.report(e) }
  sources = read_sources(options.files) catch e { return stop(:bad_input, "{e}") }
  known = kitchen.read(sources) catch mistakes {
    print_mistakes(mistakes.all)
    return stop(:bad_input, "nothing was costed")
  }

  if known.recipes.is_empty() { return stop(:bad_input, "these files have no recipes") }

  style: Style = if options.exact { :exact } else { :rounded }
  {
    if options.plan is some(file) {
      print_plan(known, file, style)
    } else {
      print_costs(known, style)
    }
  } catch e {
    stop(:output_lost, "the report is incomplete: {e.text()}")
  }
}

// Returns the exit code, or fails if the report can't be written.
fn print_costs(known: Kitchen, style: Style) -> u8 {
  costs = costing.of(known)
  text = report.text(costs, style)
  io.with_stdout(add => add(text))

  refused = costs.recipes.count(recipe => recipe.outcome is :refused(_))
  if refused == 0 { return 0 }
  stop(
    :some_recipes_refused,
    "no cost for {refused} of {costs.recipes.size.with_noun("recipe", "recipes")}",
  )
}

// The same, for a plan.
fn print_plan(known: Kitchen, file: cli.File, style: Style) -> u8 {
  source = read_source(file) catch e { return stop(:bad_input, "{e}") }
  plan = plans.read(source) catch mistakes { return refuse_plan(mistakes.all) }
  planned = service.of(known, plan) catch mistakes { return refuse_plan(mistakes.all) }
  if plan.wanted.is_empty() { return stop(:bad_input, "{source.name} wants nothing") }

  text = report.service_text(planned, style)
  io.with_stdout(add => add(text))

  :partial(left_out, _) = planned.coverage else return 0
  wanted = plan.wanted.size.with_noun("wanted line", "wanted lines")
  stop(:some_lines_left_out, "left out {left_out.size} of {wanted}")
}

fn refuse_plan(mistakes: [Mistake]) -> u8 {
  print_mistakes(mistakes)
  stop(:bad_input, "nothing was planned")
}
