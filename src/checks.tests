import ./promises { Scope }
import ./samples {
  answer_of, dial, fixed, for_repairs, late_wheels, matching, moved_on, remainder, repair,
  replacement, replacing, restoration_of, tower_clock,
}
import ./work { Amount, Money }

fn clock() -> Restoration {
  promises = [fixed("Ann", 10), matching("Trust", 100, ["Ann"])]
  restoration_of(promises, [repair("Dial", 50)], [replacement("Wheels", 80)])
}

fn with_scope(covers: Scope) -> Restoration {
  Restoration { ..clock(), promises: [Promise { ..remainder("Town"), covers }] }
}

test "an exclusion may name an item from either list" {
  with_scope(Scope { except_items: Set.of(["Dial", "Wheels"]) }).check()
}

test "a misspelled name is refused" {
  misspelled = Set<Name>.of(["movment"])
  expect with_scope(Scope { except_kinds: misspelled }).check() fails :unknown_kind("movment")
  expect with_scope(Scope { kinds: misspelled }).check() fails :unknown_kind("movment")
  expect with_scope(Scope { except_items: misspelled }).check() fails :unknown_item("movment")
  expect Restoration { ..clock(), kinds: misspelled }.check() fails :unknown_kind("movement")
  expect Restoration {
    ..clock(),
    payments: [Payment { backer: "Anne", amount: 5 }],
  }.check() fails :unknown_backer("Anne")

  expect Restoration { ..clock(), declined: Set.of(["Anne"]) }.check() fails :unknown_backer("Anne")
}

test "a name that's used twice is refused" {
  twice = [repair("Dial", 1), replacement("Dial", 2)]
  expect restoration_of([], twice, []).check() fails :repeated_item("Dial")
  expect restoration_of([], [], twice).check() fails :repeated_item("Dial")
  expect restoration_of([fixed("Ann", 1), remainder("Ann")], [], []).check() fails :repeated_backer(
    "Ann"
  )
}

test "a replaced part isn't taken for a dropped one when its name is retyped" {
  retyped: Name = each("Wheels ", "wheels")
  grant = for_repairs(fixed("Fund", 7000))
  agreed = [repair("Wheels", 6000), repair("Dial", 8000)]
  expect restoration_of([grant], agreed, [replacement(retyped, 9500), repair("Dial", 8000)])
    .check() fails :spelled_two_ways("Wheels", _)
}

test "an exclusion isn't escaped by typing an accent another way" {
  ann = Promise { ..fixed("Ann", 50), covers: Scope { except_items: Set.of(["\u{c9}chappement"]) } }
  expect restoration_of([ann], [repair("\u{c9}chappement", 60)], [repair("E\u{301}chappement", 60)])
    .check() fails :spelled_two_ways(_, _)
}

fn with_names(role: Str, first: Name, second: Name) -> Restoration {
  match role {
    "backers" => restoration_of([remainder(first), remainder(second)], [], [])
    "kinds" => Restoration { ..restoration_of([], [], []), kinds: Set.of([first, second]) }
    "one list" => restoration_of([], [], [repair(first, 1), repair(second, 1)])
    else => restoration_of([], [repair(first, 1)], [repair(second, 1)])
  }
}

test "names are refused if they differ only in case or spacing, and not otherwise" {
  role = each("backers", "kinds", "one list", "both lists")
  alike: Name = each("BELL FRAME", " Bell frame\t", "Bell  frame", "Bell\u{a0}frame")
  expect with_names(role, "Bell frame", alike).check() fails Problem.spelled_two_ways(
    "Bell frame",
    alike,
  )

  with_names(role, "Bell frame", each("Bell frames", "Bellframe", "Béll frame")).check()
}

fn new_wheels(replaces: [Name]) -> Item { replacing("New wheels", 9500, replaces) }

test "only a replacement that's new in the revised list may replace anything" {
  repaired = Item { ..new_wheels(["Wheels"]), treatment: each(:repair, :other) }
  expect tower_clock([repaired]).check() fails :cannot_replace("New wheels")
  expect tower_clock([replacing("Dial", 8000, ["Wheels"])]).check() fails :cannot_replace("Dial")
  expect restoration_of([], [repair("Wheels", 6000), new_wheels(["Wheels"])], [])
    .check() fails :cannot_replace("New wheels")
}

test "what's replaced has to be in the agreed list, and not in the revised one" {
  expect tower_clock([new_wheels(["Pinions"]), dial("Dial", 8000)]).check() fails :replaces_unknown(
    "New wheels",
    "Pinions",
  )
  expect tower_clock([new_wheels(["Wheels"]), repair("Wheels", 6000)])
    .check() fails :replaces_listed("New wheels", "Wheels")
}

test "an item is replaced only once" {
  expect tower_clock([new_wheels(["Wheels"]), replacing("Spare wheels", 100, ["Wheels"])])
    .check() fails :replaced_twice("Spare wheels", "Wheels")
  expect tower_clock([new_wheels(["Wheels", "Dial", "Wheels"])]).check() fails :replaced_twice(
    "New wheels",
    "Wheels",
  )
}

test "a backer can't match itself, a later backer or a stranger" {
  matched: Name = each("Trust", "Ann", "Nobody")
  promises = [matching("Trust", 100, [matched]), fixed("Ann", 10)]
  expect restoration_of(promises, [], []).check() fails Problem.match_out_of_order("Trust", matched)
}

test "an earlier revision's mistake is refused, with its number" {
  var clock = moved_on(late_wheels())
  edit second = clock.earlier_revisions[1]
  expected = each(
    Problem.repeated_item("Dial"),
    :unknown_kind("dail"),
    :too_large,
    :cannot_replace("New wheels"),
    :replaces_unknown("Gears", "Wheels"),
    :spelled_two_ways("Wheels", "wheels"),
    :repeated_backer("Ann"),
    :left_out_backer("Ann"),
    :unknown_item("Pinions"),
    :match_out_of_order("Bob", "Bob"),
    :repeated_answer("Ann"),
    :unknown_backer("Bob"),
    :accepts_unlisted("Ann", "Wheels"),
  )

  match expected {
    :repeated_item(name) => second.work.push(dial(name, 1))
    :unknown_kind(kind) => second.work[1].kind = kind
    :too_large => second.work[1].cost = Amount.units(Int.max_value())
    :cannot_replace(_) => second.work[0].replaces = ["Wheels"]
    :replaces_unknown(item, replaced) => second.work.push(replacing(item, 1, [replaced]))
    :spelled_two_ways(_, name) => second.work.push(repair(name, 1))
    :repeated_backer(backer) => second.promises.push(remainder(backer))
    :left_out_backer(_) => second.promises.truncate(1)
    :unknown_item(name) => _ = second.promises[1].covers.except_items.add(name)
    :match_out_of_order(backer, matched) => second.promises.push(matching(backer, 100, [matched]))
    :repeated_answer(backer) => second.answers = [answer_of(backer, 1), answer_of(backer, 2)]
    :unknown_backer(backer) => second.answers = [answer_of(backer, 1)]
    :accepts_unlisted(backer, item) => second.answers = [answer_of(backer, 1, [item])]
    else => panic("this mistake isn't made")
  }

  expect clock.check() fails Problem.in_revision(2, expected)
}

test "a backer may answer or decline in any revision after the one that it joined" {
  var clock = late_wheels()
  Restoration { ..clock, answers: [answer_of("Ann", 7000)] }.check()
  Restoration { ..clock, declined: Set.of(["Ann"]) }.check()

  clock.earlier_revisions[0].answers = [answer_of("Ann", 7000)]
  expect clock.check() fails :in_revision(1, :newcomer_answered("Ann"))
}

test "today's lists are checked against the last earlier revision" {
  var clock = late_wheels()
  expect Restoration { ..clock, promises: clock.promises[..1] }.check() fails :left_out_backer(
    "Ann"
  )

  clock.revised_work[0].replaces = ["Wheels"]
  expect clock.check() fails :cannot_replace("New wheels")
}

test "a mistake in the promises that stand for the agreed ones is blamed on their own revision" {
  var clock = late_wheels()
  clock.agreed_promises = none
  clock.earlier_revisions[0].promises.push(remainder("Ann"))
  expect clock.check() fails :in_revision(1, :repeated_backer("Ann"))
}

test "an exclusion may name an item of any list" {
  var clock = moved_on(late_wheels())
  clock.earlier_revisions[1].work.push(repair("Hands", 100))
  clock.earlier_revisions[0].promises[0].covers.except_items.add("Hands")
  clock.promises[0].covers.except_items.add("Hands")
  clock.check()
}

test "a work list whose total doesn't fit is refused" {
  most = Money(Amount.units(Int.max_value()))
  expect restoration_of([], [], [repair("Dial", most), repair("Hands", 0.01)])
    .check() fails :too_large
}
