// Runs the real main on a simulated machine, and tests what it checks before it reads a survey. The
// tests of its reports are in end_to_end/.
import server/scenarios { CommandResult, Peers, run_command, write_file }
import ./end_to_end/fake_surveys { FakeSurveys, secrets, urls }
import ./end_to_end/small_country { small_country, with_small_country }
import ./plan { Market, SameShop }
import ./samples {
  SampleDistrict, SamplePlan, SampleRange, SampleRules, a_and_b, district, ranged_a,
}

with scenarios
with Peers = FakeSurveys {}

// Runs the scene on a machine that has the command, these settings and the file plan.json.
pub fn with_settings(variables: [Text], plan_text: Str, scene: fn()) {
  lines = variables.map(line => line[..])
  scenarios.run(main, autostart: false, settings: lines, files: [("plan.json", plan_text)], scene)
}

pub fn with_plan(plan_text: Str, scene: fn()) {
  with_settings(urls() + secrets(), plan_text, scene)
}

test "a wrong month or plan is refused" {
  with_small_country(() => {
    expect run_command("plan.json 2026-13").exit_code == 2
    expect run_command("plan.json 0000-01")
      == CommandResult { exit_code: 2, stderr: "basics: there's no month before 0000-01\n" }
    expect run_command("none.json 2026-12")
      == CommandResult { exit_code: 2, stderr: "basics: \"none.json\": no such file or folder\n" }

    write_file("plan.json", small_country.replace("2.5 kg", "2.5 l"))
    expect run_command("plan.json 2026-12") == CommandResult {
      exit_code: 2,
      stderr: "basics: in the plan, rice is priced per 1 kg, so it can't be 2.5 l\n",
    }
  })
}

// Runs the command with no settings, and returns what it complains of.
fn complaint(sample: SamplePlan, arguments: Str = "2026-12") -> Text {
  var message = ""
  with_settings([], sample.text(), () => {
    result = run_command("plan.json {arguments}")
    expect result.exit_code == 2 and result.stdout == ""
    message = result.stderr
  })

  message
}

fn with_pairs(same_shops: List<SameShop>) -> SamplePlan { SamplePlan { ..a_and_b, same_shops } }

fn with_households(counts: [Int?]) -> SamplePlan {
  names = ["Irbid", "Mafraq", "Ramtha"]
  districts = List.filled_by(counts.size, i => district(names[i], households: counts[i]))
  SamplePlan { household_sizes: [1, 4], districts }
}

fn with_markets(markets: List<Market>, others: List<SampleDistrict> = []) -> SamplePlan {
  SamplePlan { ..ranged_a, districts: [SampleDistrict { name: "Irbid", markets }] + others }
}

// If all else is right, the first thing that's wrong is this setting.
const accepted = "OWN_SURVEY_URL"

test "a plan is checked before any setting is needed" {
  in_a = SameShop { own: "1", partner: "7", market: "A" }
  in_b = SameShop { own: "2", partner: "7", market: "B" }
  with_hamza = Market { name: "إربد" }
  without_hamza = Market { name: "اربد" }
  either = Market { ..with_hamza, also_called: [without_hamza.name] }
  near_a_twice = district("B", nearby: [("A", 10), ("A", 20)])
  water = SamplePlan { items: ["water"], priced_per: "18.9 l", per_person: "0.09 m3" }
  extreme_rules = SampleRules {
    min_shops: 1,
    unit_mistake_factor: 2,
    max_borrow_km: 0,
    max_borrowed_percent: 100,
  }

  (sample, named) = each<(SamplePlan, Str)>(
    (
      SamplePlan { ..with_pairs([in_a, in_b]), range: SampleRange { min: 400, max: 400 } },
      accepted,
    ),
    (SamplePlan { ..a_and_b, range: SampleRange { min: 401, max: 400 } }, "plausible_fils"),
    (with_pairs([SameShop { ..in_a, market: "Zarqa" }]), "Zarqa"),
    (with_pairs([in_a, SameShop { own: "2", partner: "٧" }]), "twice"),
    (with_households([1, 10_000_000]), accepted),
    (with_households([300, none, none]), "Mafraq"),
    (with_households([300, 0]), "households"),
    (with_households([10_000_001, 100]), "households"),
    (with_markets([either, Market { name: "B" }]), accepted),
    (with_markets([with_hamza, without_hamza]), accepted),
    (with_markets([either, without_hamza]), "twice"),
    (with_markets([either], [district("Ramtha", nearby: [("اربد", 20)])]), "اربد"),
    (SamplePlan { districts: [district("A"), near_a_twice] }, "twice"),
    (SamplePlan { rules: SampleRules { unit_mistake_factor: 1 } }, "unit_mistake_factor"),
    (SamplePlan { ..water, priced_per: "0.0189 m3", per_person: "90 l" }, "priced_per"),
    (SamplePlan { ..water, rules: extreme_rules }, accepted),
  )
  expect complaint(sample).contains(named)
}

test "with --revisit, the month, the plan and the settings are still checked" {
  near_zarqa = SamplePlan { ..ranged_a, districts: [district("A", nearby: [("Zarqa", 10)])] }
  (sample, arguments, named) = each(
    (ranged_a, "2026-12 --revisit", accepted),
    (ranged_a, "2026-12 --json --revisit --set-aside", accepted),
    (ranged_a, "2026-13 --revisit", "MONTH"),
    (near_zarqa, "2026-12 --revisit", "Zarqa"),
  )
  expect complaint(sample, arguments).contains(named)
}

test "a setting that's missing is named" {
  name = each("OWN_SURVEY_URL", "OWN_SURVEY_TOKEN", "PARTNER_SURVEY_URL", "PARTNER_SURVEY_KEY")
  others = (urls() + secrets()).filter(line => not line.starts_with(name))
  with_settings(others, small_country, () => {
    result = run_command("plan.json 2026-12")
    expect result.exit_code == 2 and result.stdout == "" and result.stderr.contains(name)
  })
}
