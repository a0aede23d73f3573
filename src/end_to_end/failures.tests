// Surveys that are busy or broken, and output that can't be written.
import server/scenarios {
  Behavior, CommandResult, PeerResponse, Peers, peer_address, run_command, set_peer,
  set_peer_behavior, start_command,
}
import ./fake_surveys { FakeSurveys, add_visit, page_size, secrets }
import ./small_country { sample_report, with_small_country }
import ../main { with_settings }
import ../samples { Visit, ranged_a }
import ../surveys

with scenarios
with Peers = FakeSurveys {}

test "if either survey can't be read, there's no report" {
  survey = each("own", "partner")
  trouble = each<PeerResponse>(:status(401), :status(404), :status(503), :stall, :drop, :down)
  with_small_country(() => {
    set_peer(survey, trouble)
    result = run_command("plan.json 2026-12")
    expect result.exit_code == 3 and result.stdout == ""
    expect result.stderr.contains("basics: can't read the {survey} survey")
    expect not result.stderr.contains("-secret")
  })
}

test "if a later page or the month before can't be read in four tries, there's no report" {
  (name, value, which) = each(
    ("cursor", "4", "own survey for 2026-12"),
    ("page", "2", "partner survey for 2026-12"),
    ("month", "2026-11", "own survey for 2026-11"),
    ("from", "2026-11-01", "partner survey for 2026-11"),
  )
  with_small_country(() => {
    Peers.broken_page = ("{name}", "{value}")
    result = run_command("plan.json 2026-12")
    expect result.exit_code == 3 and result.stdout == ""
    expect result.stderr.contains("basics: can't read the {which}")
    expect Peers.broken_calls == 4
  })
}

test "a survey that's busy for a moment is asked again" {
  with_small_country(() => {
    Peers.refusals = [429, 500, 503]
    expect run_command("plan.json 2026-12") == CommandResult { exit_code: 1, stdout: sample_report }
  })
}

// Each survey has this many pages for 2026-12. They're at one server, and are read at the same
// time, so that it gets as many retries as it can. Simulated waits are never cut short, as real
// ones are.
fn run_on_pages(pages: Int) -> CommandResult {
  for shop in 0..pages * page_size {
    for survey in surveys.Survey.all { add_visit(Visit { month: 12, survey, shop: "{shop}" }) }
  }

  one_server = ["OWN", "PARTNER"].map(survey => "{survey}_SURVEY_URL={peer_address("both")}")
  var result: CommandResult? = none
  with_settings(one_server + secrets(), ranged_a.text(), () => {
    result = run_command("plan.json 2026-12")
  })

  result else panic("the scene was run")
}

test "a survey that's busy once for each of 150 pages is read" {
  Peers.first_replies = [503]
  result = run_on_pages(150)
  expect result.exit_code == 0 and result.stdout.contains("local, 1,200 shops")
}

table Trouble | status: Int {
  dropped     | 0
  too_many    | 429
  crashed     | 500
  bad_gateway | 502
  busy        | 503
  late        | 504
}

type Troubles = List<Trouble> where it.size <= 3

test "every page gets its four tries, however the pages before it went" (troubles: Troubles) {
  set_time_limit(120s)
  Peers.first_replies = troubles.map(trouble => trouble.status)
  result = run_on_pages(40)
  expect result.exit_code == 0 and result.stdout.contains("local, 320 shops")
  expect Peers.tries.all((_, tries) => tries == troubles.size + 1)
}

test "no page gets a fifth try" (troubles: [Trouble; 4]) {
  Peers.first_replies = troubles.map(trouble => trouble.status)
  result = run_on_pages(1)
  expect result.exit_code == 3 and result.stdout == ""
  expect Peers.tries.values().max() == 4
}

test "a reply that isn't a page is refused" {
  with_small_country(() => {
    set_peer_behavior(each("own", "partner"), Behavior {
      body: each("<html>", `{}`, `{"total": 1`),
    })

    result = run_command("plan.json 2026-12")
    expect result.exit_code == 3 and result.stdout == ""
  })
}

test "a survey that sends the same page forever is refused" {
  with_small_country(() => {
    set_peer_behavior("own", Behavior {
      body: `{"total": 9, "records": [{"id": "a"}], "next": "0"}`,
    })

    expect run_command("plan.json 2026-12") == CommandResult {
      exit_code: 3,
      stderr: "basics: can't read the own survey for 2026-12: it sent the same record twice\n",
    }
  })
}

test "whatever fails, a report is whole or the run says that it isn't" {
  with_small_country(() => {
    result = simulate(() => run_command("plan.json 2026-12"))
    match result.exit_code {
      1 => expect result.stdout == sample_report
      2 => expect result.stdout == "" and result.stderr.contains("plan.json")
      3 => expect result.stdout == "" and result.stderr.contains("can't read the")
      137 => expect sample_report.starts_with(result.stdout)  // The simulation killed it.
      else => {
        expect result.exit_code == 4 and result.stderr.contains("the report is incomplete")
        expect sample_report.starts_with(result.stdout)
      }
    }
  })
}

test "a report that can't be printed is an error" {
  with_small_country(() => {
    process = start_command("plan.json 2026-12")
    process.close_output()
    expect process.wait_for_exit(1m) == 4
  })
}
