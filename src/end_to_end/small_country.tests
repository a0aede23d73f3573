// The whole report on three districts, with a plan and records that are written out in full.
import json
import server/scenarios { CommandResult, Peers, run_command }
import ./fake_surveys { FakeSurveys }
import ../main { with_plan }

with scenarios
with Peers = FakeSurveys {}

// Irbid sells both items. Mafraq has no eggs, and borrows Irbid's. Ruwaished is only near Mafraq.
pub const small_country = `
  {
    "household_sizes": [1, 5],
    "rules": {"min_shops": 2, "max_borrowed_percent": 50},
    "basket": [
      {"name": "rice", "also_called": ["Medium rice"], "priced_per": "1 kg", "per_person": "2.5 kg"},
      {"name": "eggs", "priced_per": "30 pieces", "per_person": "10 pieces", "per_household": "6 pieces"}
    ],
    "districts": [
      {"name": "Irbid", "markets": [{"name": "Ramtha"}]},
      {"name": "Mafraq", "markets": [{"name": "Zaatari"}], "nearby": [{"market": "Ramtha", "km": 45}]},
      {"name": "Ruwaished", "markets": [{"name": "Karama"}], "nearby": [{"market": "Zaatari", "km": 50}]}
    ],
    "same_shops": [{"own": "R1", "partner": "P1"}]
  }
  `

// Ramtha's cheapest shop isn't visited again, and only one of Zaatari's is.
pub fn add_november() {
  Peers.add_own("2026-11-04", "Ramtha", "R1", "rice", "1 kg", 800)
  Peers.add_own("2026-11-04", "Ramtha", "R1", "eggs", "30 pc", 3000)
  Peers.add_own("2026-11-04", "Ramtha", "R2", "rice", "1 kg", 1000)
  Peers.add_own("2026-11-04", "Ramtha", "R2", "eggs", "30 pc", 3300)
  Peers.add_own("2026-11-06", "Zaatari", "Z1", "rice", "1 kg", 1100)
  Peers.add_own("2026-11-06", "Zaatari", "Z2", "rice", "1 kg", 900)
  Peers.add_partner("2026-11-30", "Ramtha", "P5", "Medium rice", "1 kg", "0.700")
}

pub fn add_december() {
  Peers.add_own("2026-12-03", "Ramtha", "R1", "rice", "5 kg", 4500)
  Peers.add_own("2026-12-03", "Ramtha", "R1", "eggs", "30 pc", 3000)
  Peers.add_own("2026-12-03", "Ramtha", "R2", "rice", "1 kg", 1000)
  Peers.add_own("2026-12-03", "Ramtha", "R2", "eggs", "12 pc", 1320)
  Peers.add_own("2026-12-05", "Zaatari", "Z1", "rice", "1 kg", 1100)
  Peers.add_own("2026-12-05", "Zaatari", "Z1", "eggs", "30 pc", 0)
  Peers.add_partner("2026-12-01", "Ramtha", "P1", "Medium rice", "1 kg", "0.700")  // R1, earlier
  Peers.add_partner("2026-12-08", "Ramtha", "P2", "Medium rice", "900 g", "1.350")
  Peers.add_partner("2026-12-08", "Ramtha", "P3", "Medium rice", "1 kg", "950")  // fils, not dinars
  Peers.add_partner("2026-12-09", "Zaatari", "P4", "Medium rice", "2 x 1 kg", "2.402")
  Peers.add_partner("2026-12-09", "Zaatari", "P4", "Tea", "250 g", "1.900")
}

pub fn with_small_country(scene: fn()) {
  add_november()
  add_december()
  with_plan(small_country, scene)
}

pub const sample_report: Str = embed "../../test/golden/report.txt"

test "the report on a small country" {
  with_small_country(() => {
    expect run_command("plan.json 2026-12") == CommandResult { exit_code: 1, stdout: sample_report }
  })
}

test "it exits with 0 if every district has a total" {
  with_small_country(() => {
    for shop in ["K1", "K2"] {
      Peers.add_own("2026-12-20", "Karama", shop, "eggs", "30 pc", 4000)
    }

    expect run_command("plan.json 2026-12").exit_code == 0
  })
}

test "without last month's records there are still totals, but no changes" {
  add_december()
  with_plan(small_country, () => {
    row = run_command("plan.json 2026-12").stdout
      .lines()
      .filter(line => line.starts_with("Irbid"))[1]
    expect row.words().list()[..7] == ["Irbid", "1", "-", "-", "-", "-", "4.180"]
  })
}

test "the JSON has the same figures, with nulls for what's missing" {
  with_small_country(() => {
    result = run_command("plan.json 2026-12 --json")
    expect result.exit_code == 1

    report = json.parse(result.stdout)
    irbid = report.at("districts").item(0)
    expect irbid.at("current").at("total_fils").json() == "[4180,18380]"
    expect irbid.at("changes").item(1).json()
      == `{"people":5,"real_fils":625,"real_percent":3.6,"from_shops_visited_fils":1875}`

    ruwaished = report.at("districts").item(2).at("current")
    expect ruwaished.at("total_fils").json() == "[null,null]"
    expect ruwaished.at("no_total_because").text() == "missing"
    expect ruwaished.at("items").item(0).at("borrowed_from").json()
      == `{"market":"Zaatari","km":50}`
    expect ruwaished.at("items").item(1).at("cost_fils").json() == "[null,null]"

    expect report.at("records").item(0).at("set_aside").item(1).json()
      == `{"survey":"partner","id":"5","reason":"not_in_basket","detail":"Tea"}`
  })
}

test "it can list the records that were set aside" {
  listed = """
    Set aside for 2026-12
    own      v11  no price             eggs in Zaatari
    partner  5    not in the basket    Tea
    partner  1    duplicate visit      rice in Ramtha at 0.700 per 1 kg
    partner  3    likely unit mistake  rice in Ramtha at 950.000 per 1 kg
    """
  with_small_country(() => {
    expect run_command("plan.json 2026-12 --set-aside").stdout.contains("\n\n{listed}\n\n")
  })
}

test "a record that can't be read is listed, and changes no figure" {
  with_small_country(() => {
    Peers.own.push(("2026-12", `{"id": "torn"}`))
    Peers.partner.push(("2026-12", `{"id": 99, "date": "yesterday"}`))
    result = run_command("plan.json 2026-12 --set-aside")
    (figures, _) = sample_report.cut_text("Records for")
    expect result.exit_code == 1 and result.stdout.starts_with(figures)

    unreadable = result.stdout.lines().filter(line => line.contains("unreadable"))
    expect unreadable.map(line => line.words().list()[..3].join(" "))
      == ["unreadable 1 1", "own torn unreadable", "partner 99 unreadable"]
  })
}

test "January is compared with December, and a fall has its sign" {
  with_small_country(() => {
    for shop in ["R1", "R2"] {
      Peers.add_own("2027-01-31", "Ramtha", shop, "rice", "1 kg", 850)
      Peers.add_own("2027-01-31", "Ramtha", shop, "eggs", "30 pc", 3150)
    }

    lines = run_command("plan.json 2027-01").stdout.lines()
    expect lines.has("Change since 2026-12, in dinars")
    expect lines.filter(line => line.starts_with("Irbid"))[1].words().list()
      == ["Irbid", "1", "4.180", "-0.125", "-0.250", "-6.2%", "3.805"]
  })
}

test "a survey's text can't send control codes to the terminal" {
  with_small_country(() => {
    Peers.add_own("2026-12-03", "Ramtha", "R1", "\u{1b}[2Jtea", "1 kg", 900)
    listing = run_command("plan.json 2026-12 --set-aside").stdout
    expect listing.contains("[2Jtea") and not listing.contains("\u{1b}")
  })
}

test "a month with no records has no totals, and a warning for each survey" {
  with_small_country(() => {
    result = run_command("plan.json 2025-06")
    expect result.exit_code == 1 and result.stdout.count("MISSING") == 6
    expect result.stderr.contains("no price from the own survey was used for 2025-06")
    expect result.stderr.contains("no price from the partner survey was used for 2025-06")
  })
}
