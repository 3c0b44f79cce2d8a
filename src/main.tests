// These tests run the real main on a simulated machine.
import server/scenarios { CommandResult, run_command }

const clock: [u8] = embed "../examples/tower-clock.json"
const clock_statement: [u8] = embed "../examples/tower-clock.txt"

fn with_tool(scene: fn()) { scenarios.run(main, autostart: false, files: [], scene) }

fn refusal(exit_code: u8, message: Str) -> CommandResult {
  CommandResult { exit_code, stderr: "resettle: {message}\n" }
}

fn run_edited(from: Str, to: Str) -> CommandResult {
  run_command("", input: clock.utf8_lossy().replace(from, to))
}

test "the tower clock is resettled from standard input" with scenarios {
  with_tool(() => {
    expect run_command(each("", "-"), input: clock.utf8_lossy())
      == CommandResult { stdout: clock_statement.utf8_lossy() }
  })
}

test "--json prints the library's settlement" with scenarios {
  with_tool(() => {
    result = run_command("--json", input: clock.utf8_lossy())
    expect json.decode_strict<resettlement.Settlement>(result.stdout)
      == resettlement.resettle(json.decode<Restoration>(clock))
    fund = json.parse(result.stdout).at("backers").item(0).json()
    expect fund.replace(" ", "").replace("\n", "")
      == [
        `{"backer":"Heritagefund","agreed":5500.00,"contribution":2500.00,`,
        `"shares":[0.00,2500.00,0.00],"paid":4000.00,"top_up":0.00,"repayment":1500.00,`,
        `"withdrawn":[{"item":"Wheels","amount":3000.00,"reason":"replaced"}]}`,
      ].join("")
  })
}

// This has the fields that the tower clock doesn't, and its output has a request for consent.
const declined_bells = `
  {
    "kinds": ["bells"],
    "promises": [
      {
        "backer": "Ann",
        "terms": {"type": "fixed", "sum": 50},
        "covers": {"except_items": ["Rope"]}
      },
      {"backer": "Trust", "terms": {"type": "matching", "of": ["Ann"]}}
    ],
    "agreed_work": [{"name": "Bell", "kind": "bells", "treatment": "repair", "cost": 60}],
    "revised_work": [
      {"name": "Bell", "kind": "bells", "treatment": "repair", "cost": 30},
      {"name": "Rope", "kind": "bells", "treatment": "other", "cost": 80},
      {"name": "Wheel", "kind": "bells", "treatment": "other", "cost": 40}
    ],
    "payments": [{"backer": "Ann", "amount": 50}, {"backer": "Ann", "amount": -5}],
    "declined": ["Ann"]
  }
  `

test "a refusal of consent and a returned payment are read from JSON" with scenarios {
  with_tool(() => {
    expect run_command("--json", input: declined_bells).stdout.replace(" ", "").replace("\n", "")
      == [
        `{"agreed_cost":60.00,"revised_cost":150.00,"gap":90.00,"gap_without_consent":120.00,`,
        `"work":[{"name":"Bell","kind":"bells","treatment":"repair","cost":30.00},`,
        `{"name":"Rope","kind":"bells","treatment":"other","cost":80.00},`,
        `{"name":"Wheel","kind":"bells","treatment":"other","cost":40.00}],`,
        `"gaps":[0.00,60.00,30.00],`,
        `"backers":[{"backer":"Ann","agreed":50.00,"contribution":30.00,"shares":[30.00,0.00,0.00],`,
        `"paid":45.00,"top_up":0.00,"repayment":15.00,"withdrawn":[]},`,
        `{"backer":"Trust","agreed":10.00,"contribution":30.00,"shares":[0.00,20.00,10.00],`,
        `"paid":0.00,"top_up":30.00,"repayment":0.00,"withdrawn":[],"consent":{"rise":20.00,`,
        `"changed_work":[{"item":"Rope","amount":20.00},{"item":"Wheel","amount":10.00}]}}]}`,
      ].join("")
  })
}

test "what an item replaces is read from JSON, and written back" with scenarios {
  with_tool(() => {
    wheels = `"name": "Wheels", "kind": "movement", "treatment": "replacement", "cost": 9500`
    renamed = wheels.replace("Wheels", "New wheels") + `, "replaces": ["Wheels"]`
    expect run_edited(wheels, renamed).stdout.contains("3,000.00  for Wheels, now to be replaced")

    result = run_command("--json", input: clock.utf8_lossy().replace(wheels, renamed))
    expect json.parse(result.stdout).at("work").item(0).at("replaces").item(0).text() == "Wheels"
  })
}

test "the agreed promises are read from JSON" with scenarios {
  with_tool(() => {
    town = `{"backer": "Town", "terms": {"type": "fixed", "sum": 700}}`
    input =
      clock.utf8_lossy().replace(`"payments"`, `"agreed_promises": [` + town + `], "payments"`)
    result = json.decode<resettlement.Settlement>(run_command("--json", input).stdout)
    expect result.backers.map(position => position.agreed) == [0, 0, 0, 700]
  })
}

test "answers are read from JSON" with scenarios {
  with_tool(() => {
    answers = [
      `{"backer": "Town", "up_to": 9000, "items": ["Wheels"]}`,
      `{"backer": "Mrs Okafor"}`,
    ].join(", ")

    text = run_edited(`"payments"`, `"answers": [` + answers + `], "payments"`).stdout
    expect text.contains("4,500.00  9,000.00  2,500.00  6,500.00          -  has answered")
    expect text.contains("2,000.00  2,000.00  2,000.00         -          -  has declined")
  })
}

fn run_answered(fields: Str) -> CommandResult {
  run_edited(`"payments"`, `"answers": [{"backer": "Town", ` + fields + `}], "payments"`)
}

test "a plain yes or no is read from JSON" with scenarios {
  with_tool(() => {
    expect run_answered(`"yes": true`) == run_answered(`"up_to": 10000, "items": ["Wheels"]`)
    expect run_answered(`"yes": true`).stdout
      .contains("4,500.00  10,000.00  2,500.00  7,500.00          -  has answered")
    expect run_answered(each(`"yes": false`, `"up_to": null`, `"items": []`))
      == run_edited(`"payments"`, `"declined": ["Town"], "payments"`)
  })
}

const new_hands = `
  {
    "kinds": ["dial"],
    "promises": [
      {"backer": "Fund", "terms": {"type": "remainder"}},
      {"backer": "Town", "terms": {"type": "remainder"}}
    ],
    "agreed_work": [],
    "revised_work": [{"name": "Hands", "kind": "dial", "treatment": "repair", "cost": 2000}],
    "answers": [{"backer": "Fund", "yes": false}, {"backer": "Town", "yes": true}]
  }
  `

test "what a yes falls short by is written to JSON, where it applies" with scenarios {
  with_tool(() => {
    output = run_command("--json", input: new_hands).stdout
    expect output.count("beyond_yes") == 1
    expect json.parse(output).at("backers").item(1).at("beyond_yes").json() == "2000.00"
  })
}

test "a contribution without consent is written to JSON, where it applies" with scenarios {
  with_tool(() => {
    fund = `{"backer": "Fund", "terms": {"type": "remainder"}}`
    input = new_hands.cut_text(`"answers"`).0 + `"agreed_promises": [` + fund + "]}"
    output = run_command("--json", input).stdout
    expect output.count(`"without_consent"`) == 1
    expect json.parse(output).at("backers").item(1).at("without_consent").json() == "2000.00"
  })
}

test "a yes is refused if it isn't true or false, or doesn't stand alone" with scenarios {
  with_tool(() => {
    mixed = `"Town" has an answer with yes, and also up_to or items`
    (fields, message) = each(
      (`"yes": "please"`, `"answers[0].yes": must be true or false`),
      (`"yes": 1`, `"answers[0].yes": must be true or false`),
      (`"yes": null`, `"answers[0].yes": is null`),
      (`"yes": true, "up_to": 12000`, mixed),
      (`"yes": false, "up_to": 0`, mixed),
      (`"yes": true, "items": ["Wheels"]`, mixed),
      (`"yes": true, "items": []`, `"answers[0]": can't have both yes and items`),
      (`"items": null`, `"answers[0].items": is null`),
    )

    expect run_answered(fields) == refusal(1, message)
  })
}

test "any answer is read back as it was written" (answer: resettlement.Answer) {
  restoration = Restoration { ..json.decode<Restoration>(clock), answers: [answer] }
  expect json.decode_strict<Restoration>(json.encode(restoration)) == restoration
}

const revised_twice = `
  {
    "kinds": ["bells"],
    "agreed_work": [{"name": "Bell", "kind": "bells", "treatment": "repair", "cost": 60}],
    "earlier_revisions": [
      {
        "work": [{"name": "Rope", "kind": "bells", "treatment": "other", "cost": 80}],
        "promises": [{"backer": "Ann", "terms": {"type": "remainder"}}],
        "answers": [{"backer": "Ann", "up_to": 70, "items": ["Rope"]}]
      },
      {"work": [], "promises": [{"backer": "Ann", "terms": {"type": "remainder"}}]}
    ],
    "promises": [{"backer": "Ann", "terms": {"type": "remainder"}}],
    "revised_work": []
  }
  `

test "earlier revisions are read from JSON, and their history is written" with scenarios {
  with_tool(() => {
    history = json.parse(run_command("--json", input: revised_twice).stdout).at("history").json()
    expect history.replace(" ", "").replace("\n", "")
      == [
        `[{"cost":80.00,"gap":10.00,"backers":[{"backer":"Ann","contribution":70.00,`,
        `"withdrawn":[{"item":"Bell","amount":60.00,"reason":"dropped"}]}]},`,
        `{"cost":0.00,"gap":0.00,"backers":[{"backer":"Ann","contribution":0.00,`,
        `"withdrawn":[{"item":"Rope","amount":70.00,"reason":"dropped"}]}]}]`,
      ].join("")
  })
}

test "a refusal names an earlier revision by its number, from 1" with scenarios {
  with_tool(() => {
    (item, message) = each(
      (`"kind": "dail", "cost": 1`, `"dail" isn't in the list of kinds`),
      (`"kind": "dial", "cost": -1`, `"earlier_revisions[0].work[0].cost": must be at least 0`),
    )

    revision = `{"promises": [], "work": [{"name": "Dial", "treatment": "repair", ` + item + "}]}"
    expect run_edited(`"payments"`, `"earlier_revisions": [` + revision + `], "payments"`)
      == refusal(1, "in revision 1, {message}")
  })
}

test "a mistaken yes in an earlier revision is refused with its number" with scenarios {
  with_tool(() => {
    (fields, message) = each(
      (`"yes": true, "up_to": 70`, `"Ann" has an answer with yes, and also up_to or items`),
      (`"yes": "please"`, `"earlier_revisions[0].answers[0].yes": must be true or false`),
    )

    input = revised_twice.replace(`"up_to": 70, "items": ["Rope"]`, fields)
    expect run_command("", input) == refusal(1, "in revision 1, {message}")
  })
}

test "a cap that's misplaced or given twice is refused, and not ignored" with scenarios {
  with_tool(() => {
    expect run_edited(`"sum": 2000`, `"sum": 2000, "cap": 5`)
      == refusal(1, `"promises[1].terms": line 12: the name at column 47 isn't allowed here`)
    expect run_edited(`"cap": 8000`, `"cap": 5, "cap": 8000`)
      == refusal(1, `"promises[0].cap": appears twice`)
  })
}

test "a mistake in the restoration exits with 1, and prints no figures" with scenarios {
  with_tool(() => {
    expect run_edited(`"cap"`, `"cpa"`)
      == refusal(1, `"promises[0]": line 7: cpa isn't allowed here. Did you mean cap?`)
    expect run_edited(`"percent": 50`, `"percent": 150`)
      == refusal(1, `"promises[0].terms": a percentage can't be over 100`)
    expect run_edited("9500", "-1") == refusal(1, `"revised_work[0].cost": must be at least 0`)
    expect run_edited("9500", "1.005")
      == refusal(1, `"revised_work[0].cost": must have at most 2 digits after the point`)
    expect run_edited(`["access"]`, `["acess"]`) == refusal(1, `"acess" isn't in the list of kinds`)
    expect run_edited("9500", "92233720368547758.07")
      == refusal(1, "the amounts are too large to add up")
  })
}

test "a file that can't be read exits with 2" with scenarios {
  with_tool(() => {
    expect run_command("x") == refusal(2, `"x": no such file or folder`)
  })
}

test "damaged input is resettled or refused, and never crashes" (position: u16, new_byte: u8?) {
  var input = copy clock
  index = Int(position) % input.size
  if new_byte is some(byte) { input[index] = byte } else { input.truncate(index) }
  _ = respond(input, as_json: false) catch _ { "refused" }
}
