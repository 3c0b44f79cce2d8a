import random
import ./cases
import ./payments { Payment }
import ./restoration { Revision }
import ./samples {
  capped, fixed, for_repairs, percentage, remainder, repair, replacement, restoration_of,
  shared_clock, towns_answer,
}
import ./settlement { resettle }
import ./work { Item }

test "a statement shows every change" {
  promises = [for_repairs(percentage("Fund", 50)), capped(remainder("Town"), 1500)]
  agreed = [repair("Dial", 400), repair("Wheels", 1000), repair("Hands", 100)]
  var clock = restoration_of(promises, agreed, [repair("Dial", 400), replacement("Wheels", 1600)])
  clock.payments = [Payment { backer: "Fund", amount: 700 }]

  expect write(resettle(clock)) == """
    Agreed cost             1,500.00
    Revised cost            2,000.00
    Owner's gap               300.00
    Gap if nobody consents  1,600.00

    Backer  Agreed   Revised    Paid    Top-up  Repayment
    Fund    750.00    200.00  700.00         -     500.00
    Town    750.00  1,500.00    0.00  1,500.00          -  if it consents

    Withdrawn shares
      Fund  500.00  for Wheels, now to be replaced
      Fund   50.00  for Hands, dropped from the work
      Town   50.00  for Hands, dropped from the work

    Consent needed
      Town    750.00  more than it agreed or allowed
      Town  1,333.33  toward Wheels, which is new or changed

    Who pays for what
      Dial (movement, repair)           400.00
        Fund                            200.00
        Town                            166.67
        Owner's gap                      33.33
      Wheels (movement, replacement)  1,600.00
        Town                          1,333.33
        Owner's gap                     266.67

    """
}

test "the line for a rise says what was taken off, which leaves out a dropped item's share" {
  agreed = [
    repair("Dial", 4000),
    repair("Frame", 1000),
    repair("Hands", 600),
    repair("Wheels", 3000),
  ]
  revised = [
    repair("Dial", 9000),
    Item { ..repair("Frame", 1000), treatment: :other },
    replacement("Wheels", 3000),
  ]

  text = write(resettle(restoration_of([for_repairs(percentage("Fund", 50))], agreed, revised)))
  expect text.contains("""
    Fund    4,300.00  4,500.00  0.00  4,500.00          -  if it consents

    Withdrawn shares
      Fund    500.00  for Frame, no longer covered
      Fund    300.00  for Hands, dropped from the work
      Fund  1,500.00  for Wheels, now to be replaced

    Consent needed
      Fund  2,200.00  more than it agreed or allowed, after taking off 2,000.00 in withdrawn shares

    """)
}

test "a statement marks who has answered, and who has declined" {
  var clock = shared_clock()
  clock.answers = [towns_answer()]
  clock.declined.add("Fund")
  expect write(resettle(clock)).contains("""
    Backer    Agreed    Revised  Paid     Top-up  Repayment
    Fund    7,000.00   4,000.00  0.00   4,000.00          -  has declined
    Town    7,000.00  12,000.00  0.00  12,000.00          -  has answered

    """)
}

test "a statement ends with each earlier revision" {
  var clock = shared_clock()
  first = Revision { work: clock.revised_work, promises: clock.promises, answers: [towns_answer()] }
  clock.earlier_revisions = [first, Revision { ..first, work: first.work[..1], answers: [] }]
  expect write(resettle(clock)).ends_with("""

    Earlier revision 1
      Cost           17,500.00
        Fund          4,000.00
          Withdrawn   3,000.00  for Wheels, now to be replaced
        Town         12,000.00
        Owner's gap   1,500.00

    Earlier revision 2
      Cost           9,500.00
        Fund             0.00
          Withdrawn  4,000.00  for Dial, dropped from the work
        Town         9,500.00
          Withdrawn  3,555.56  for Dial, dropped from the work
        Owner's gap      0.00

    """)
}

test "empty sections are left out" {
  expect write(resettle(restoration_of([], [], [])))
    == "Agreed cost   0.00\nRevised cost  0.00\nOwner's gap   0.00\n"
}

test "a name can't forge a line or control the terminal" {
  name = "x\nforged\u{1b}[2J"
  var clock = restoration_of([fixed(name, 5)], [repair(name, 1)], [replacement(name, 9)])
  dropped = Revision { work: [], promises: clock.promises }
  if each(false, true) { clock.earlier_revisions.push(dropped) }
  text = write(resettle(clock))
  expect not text.contains("\nforged") and not text.contains("\u{1b}")
}

// The lines of the section whose first line starts with `title`, less that line and the padding.
fn lines_under(text: Str, title: Str) -> List<Text> {
  part = text.split_text("\n\n").first_where(each => each.starts_with(title)) else return []
  part.lines()[1..].map(line => line.words().list().join(" "))
}

fn or_dash(amount: Money) -> Text {
  if amount > 0 { "{amount}" } else { "-" }
}

// The random amounts are too small to have commas.
test "a statement has each backer's figures, withdrawals and requests" (seed: u64) {
  var rng = random.new(seed)
  for _ in 0..10 {
    settlement = resettle(cases.with_answers(edit rng, cases.random_restoration(edit rng)))
    text = write(settlement)
    var rows = List<Text>(), withdrawn = List<Text>(), asked = List<Text>()
    for b in settlement.backers {
      figures = "{b.agreed} {b.contribution} {b.paid} {or_dash(b.top_up)} {or_dash(b.repayment)}"
      var mark: Text = match b.reply {
        some(:answered) => " has answered"
        some(:declined) => " has declined"
        none => if b.consent is none { "" } else { " if it consents" }
      }

      if b.beyond_yes is some(more) { mark.add("; {more} more needs a new answer") }
      if b.without_consent is some(sum) {
        mark.add("{if mark.is_empty() { "" } else { ";" }} {sum} if nobody consents")
      }

      rows.push("{b.backer} {figures}{mark}")
      for share in b.withdrawn { withdrawn.push("{b.backer} {share.amount} for {share.item}") }
      request = b.consent else continue
      if request.rise > 0 {
        asked.push("{b.backer} {request.rise} more than it agreed or allowed")
      }

      for share in request.changed_work {
        asked.push("{b.backer} {share.amount} toward {share.item}")
      }
    }

    var summary: List<Text> = [
      "Revised cost {settlement.revised_cost}",
      "Owner's gap {settlement.gap}",
    ]
    if not asked.is_empty() {
      summary.push("Gap if nobody consents {settlement.gap_without_consent}")
    }

    expect lines_under(text, "Agreed cost") == summary
    expect lines_under(text, "Backer") == rows

    // The tests above have the explanations that follow a comma.
    expect lines_under(text, "Withdrawn").map(line => copy line.cut(',').0) == withdrawn
    expect lines_under(text, "Consent").map(line => copy line.cut(',').0) == asked
  }
}
