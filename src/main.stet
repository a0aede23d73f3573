// basics PLAN MONTH [--set-aside] [--revisit] [--json]
//
// Reads both price surveys, and prints what the plan's basket costs in each district, and how that
// has changed since the month before.

// No plan or survey can stop a run by an overflow or an index, here or in any module below.
must only panic explicitly

import cli
import error
import io
import settings
import system
import tasks
import time
import ./changes { BothMonths }
import ./intake
import ./json_report
import ./own_survey { OwnSurvey }
import ./partner_survey { PartnerSurvey }
import ./plan { Plan }
import ./reports
import ./surveys
import ./text_report
import ./warnings

// Reports the cost of a month's basics, by district and household size. It reads the surveys at
// OWN_SURVEY_URL and PARTNER_SURVEY_URL, with OWN_SURVEY_TOKEN and PARTNER_SURVEY_KEY.
data Options {
  plan: cli.File,         // the basket, the districts and the rules, as JSON
  month: time.YearMonth,  // such as 2026-12
  set_aside: Bool,        // list each record that wasn't used, and why
  revisit: Bool,          // list the shops to revisit, and what that would achieve
  json: Bool,             // print JSON, which always lists the records that weren't used
}

Options is cli.Cli { plan as "PLAN", month as "MONTH" }

table Problem   | exit_code: u8 {
  bad_input     | 2
  survey_failed | 3
  output_lost   | 4
}

data Failure { problem: Problem, message: LogLine }

type Surveys { own: OwnSurvey, partner: PartnerSurvey }

fn read_plan(file: cli.File) -> Plan {
  contents = io.read(file.path()) catch e { fail Failure { problem: :bad_input, message: "{e}" } }
  plan.decode(contents) catch e {
    fail Failure { problem: :bad_input, message: "in the plan, {system.unquoted_line(e.message)}" }
  }
}

fn connect() -> Surveys {
  own_url = settings.url("OWN_SURVEY_URL") else fail error.other("OWN_SURVEY_URL isn't set")
  partner_url =
    settings.url("PARTNER_SURVEY_URL") else fail error.other("PARTNER_SURVEY_URL isn't set")
  Surveys { own: own_survey.at(own_url), partner: partner_survey.at(partner_url) }
}

fn Surveys.read(self, policy: Plan, month: time.YearMonth) -> intake.Month {
  // A month is made from all that both surveys have for it, or not at all.
  claim before intake.assemble(used_policy, used_month, rows) {
    used_policy == policy
      and used_month == month
      and any OwnSurvey.rows_for(_, own_month) returned own {
        any PartnerSurvey.rows_for(_, partner_month) returned partner {
          own_month == month and partner_month == month and rows == own + partner
        }
      }
  }

  claim if succeeds {
    last intake.assemble(_, _, _) returned made and identical(made, result)
  }

  (own, partner) = tasks.all(
    () => @own.rows_for(month) catch e { fail survey_failure(:own, month, "{e}") },
    () => @partner.rows_for(month) catch e { fail survey_failure(:partner, month, "{e}") },
  )
  assembled = intake.assemble(policy, month, own + partner)

  // These are logged at once, since they may help even if the run goes on to fail.
  for warning in warnings.about(assembled, policy) { Log.line("basics: warning: {warning}") }
  assembled
}

fn survey_failure(survey: surveys.Survey, month: time.YearMonth, reason: LogLine) -> Failure {
  Failure {
    problem: :survey_failed,
    message: "can't read the {survey} survey for {month}: {reason}",
  }
}

// Returns whether every district has a total.
fn run(options: Options) -> Bool {
  claim never uses Stdout except [io.write_stdout]

  // The plan that's used is the one in the file that was named.
  claim before reports.build(used_policy, _) {
    any read_plan(file) returned policy { identical(file, options.plan) and policy == used_policy }
  }

  // The report is of the month that was asked for and the one before, each of them read in full.
  claim before reports.build(used_policy, months) {
    (any Surveys.read(_, read_for, month) returned assembled {
      read_for == used_policy and month == options.month and identical(assembled, months.current)
    })
      and any Surveys.read(_, read_for, month) returned assembled {
        read_for == used_policy
          and options.month.plus_months(-1) == month
          and identical(assembled, months.previous)
      }
  }

  // That report is all that's printed, and the answer is about its totals.
  claim before io.write_stdout(output) {
    last reports.build(_, _) returned report
      and output
        == if options.json {
          json_report.render(report, lists_revisits: options.revisit).bytes
        } else {
          text_report.render(
            report,
            lists_set_aside: options.set_aside,
            lists_revisits: options.revisit,
          ).bytes
        }
  }

  claim if succeeds {
    io.write_stdout returned _
      and last reports.build(_, _) returned report
      and result == report.has_every_total()
  }

  policy = read_plan(options.plan)
  sources = connect() catch e { fail Failure { problem: :bad_input, message: "{e}" } }
  month_before = options.month.plus_months(-1)
    else fail Failure { problem: :bad_input, message: "there's no month before {options.month}" }
  current = sources.read(policy, options.month)
  previous = sources.read(policy, month_before)
  report = reports.build(policy, BothMonths { previous, current })

  output = if options.json {
    json_report.render(report, lists_revisits: options.revisit)
  } else {
    text_report.render(report, lists_set_aside: options.set_aside, lists_revisits: options.revisit)
  }

  io.write_stdout(output) catch e {
    fail Failure { problem: :output_lost, message: "the report is incomplete: {e}" }
  }

  report.has_every_total()
}

fn main() -> u8 {
  // Unless the command line is refused or asks for help, it's run as it was given.
  claim run called or cli.read<Options> failed _
  claim before run(options) {
    last cli.read<Options> returned given and identical(given, options)
  }

  claim if run returned true { result == 0 }
  claim if run returned false { result == 1 }
  claim if run failed _ { result >= 2 }
  claim never uses Stdout except [run, cli.read, cli.report]

  options = cli.read<Options>("basics") catch e { return cli.report(e) }
  has_every_total = run(options) catch failure {
    return io.report(failure.problem.exit_code, "basics: {failure.message}")
  }

  if has_every_total { 0 } else { 1 }
}
