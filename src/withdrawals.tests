import ./samples { repair, replacement }
import ./work { by_name }

fn reasons(scope: Scope, share: Money, revised: [Item]) -> List<Reason> {
  find(scope, [repair("Wheels", 100)], [share], by_name(revised)).map(each => each.reason)
}

test "a withdrawal says why" {
  repairs = Scope { treatments: [:repair] }
  expect reasons(repairs, 50, [replacement("Wheels", 100)]) == [:replaced]
  expect reasons(repairs, 50, [Item { ..repair("Wheels", 9), treatment: :other }])
    == [:reclassified]
  expect reasons(repairs, 50, []) == [:dropped]
}

test "a replacement isn't blamed when the item's new kind is what's excluded" {
  revised = [Item { ..replacement("Wheels", 100), kind: "bells" }]
  expect reasons(Scope { except_kinds: Set.of(["bells"]) }, 50, revised) == [:reclassified]
}

test "nothing is withdrawn from a backer who still covers the item, or who had no share" {
  expect reasons(Scope {}, 50, [replacement("Wheels", 100)]) == []
  expect reasons(Scope { treatments: [:repair] }, 0, [replacement("Wheels", 100)]) == []
}
