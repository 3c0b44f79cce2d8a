// Writes a Settlement for people to read. Every name goes through `format_table`, which makes its
// control characters harmless.
import unicode
import ./settlement { Outcome, Position, Settlement }
import ./withdrawals { Reason, Withdrawal, deduction }
import ./work { Money }

type Row = List<Text>

pub fn write(settlement: Settlement) -> Text {
  backers = settlement.backers
  var sections: List<Text> = [
    summary(settlement),
    contributions(settlement),
    section("Withdrawn shares", backers.flat_map(withdrawal_rows), [:left, :right]),
    section("Consent needed", backers.flat_map(consent_rows), [:left, :right]),
    section("Who pays for what", work_rows(settlement), [:left, :right]),
  ]

  for at, outcome in settlement.history {
    sections.push(section("Earlier revision {at + 1}", outcome_rows(outcome), [:left, :right]))
  }

  sections.filter(text => not text.is_empty()).join("\n")
}

fn summary(settlement: Settlement) -> Text {
  var rows: List<Row> = [
    ["Agreed cost", money(settlement.agreed_cost)],
    ["Revised cost", money(settlement.revised_cost)],
    ["Owner's gap", money(settlement.gap)],
  ]

  if settlement.backers.any(position => position.consent is not none) {
    rows.push(["Gap if nobody consents", money(settlement.gap_without_consent)])
  }

  unicode.format_table(rows, [:left, :right])
}

fn contributions(settlement: Settlement) -> Text {
  if settlement.backers.is_empty() { return "" }

  var rows: List<Row> = [["Backer", "Agreed", "Revised", "Paid", "Top-up", "Repayment"]]
  for position in settlement.backers {
    var row: Row = [
      position.backer,
      money(position.agreed),
      money(position.contribution),
      money(position.paid),
      money_or_dash(position.top_up),
      money_or_dash(position.repayment),
    ]

    marks = marks_of(position)
    if not marks.is_empty() { row.push(marks.join("; ")) }
    rows.push(row)
  }

  unicode.format_table(rows, [:left, :right, :right, :right, :right, :right])
}

fn marks_of(position: Position) -> List<Text> {
  var marks = List<Text>()
  if position.consent is not none { marks.push("if it consents") }
  if position.reply is some(reply) { marks.push("has {reply.name}") }
  if position.beyond_yes is some(more) { marks.push("{money(more)} more needs a new answer") }
  if position.without_consent is some(sum) { marks.push("{money(sum)} if nobody consents") }
  marks
}

table explain(reason: Reason) -> Str {
  :replaced     => "now to be replaced"
  :reclassified => "no longer covered"
  :dropped      => "dropped from the work"
}

fn withdrawal_row(label: Str, share: Withdrawal) -> Row {
  [label, money(share.amount), "for {share.item}, {explain(share.reason)}"]
}

fn withdrawal_rows(position: Position) -> List<Row> {
  position.withdrawn.map(share => withdrawal_row("  {position.backer}", share))
}

fn consent_rows(position: Position) -> List<Row> {
  request = position.consent else return []
  backer = "  {position.backer}"
  var rows = List<Row>()
  if request.rise > 0 {
    var why = "more than it agreed or allowed"
    taken_off = deduction(position.withdrawn)
    if taken_off > 0 {
      why.add(", after taking off {money(taken_off)} in withdrawn shares")
    }

    rows.push([backer, money(request.rise), why])
  }

  for share in request.changed_work {
    rows.push([backer, money(share.amount), "toward {share.item}, which is new or changed"])
  }

  rows
}

fn work_rows(settlement: Settlement) -> List<Row> {
  var rows = List<Row>()
  for at, item in settlement.work {
    rows.push(["  {item.name} ({item.kind}, {item.treatment.name})", money(item.cost)])
    for position in settlement.backers {
      share = position.shares[at]
      if share > 0 { rows.push(["    {position.backer}", money(share)]) }
    }

    gap = settlement.gaps[at]
    if gap > 0 { rows.push(["    Owner's gap", money(gap)]) }
  }

  rows
}

fn outcome_rows(outcome: Outcome) -> List<Row> {
  var rows: List<Row> = [["  Cost", money(outcome.cost)]]
  for line in outcome.backers {
    rows.push(["    {line.backer}", money(line.contribution)])
    for share in line.withdrawn { rows.push(withdrawal_row("      Withdrawn", share)) }
  }

  rows.push(["    Owner's gap", money(outcome.gap)])
  rows
}

// A section with no rows is left out.
fn section(title: Str, rows: [Row], alignments: [unicode.Align]) -> Text {
  if rows.is_empty() { "" } else { "{title}\n{unicode.format_table(rows, alignments)}" }
}

fn money(amount: Money) -> Text { amount.text().with_commas() }

fn money_or_dash(amount: Money) -> Text {
  if amount == 0 { "-" } else { money(amount) }
}
