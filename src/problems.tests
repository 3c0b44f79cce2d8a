test "each refusal says what's wrong, and names it" {
  (problem, message) = each(
    (Problem.repeated_backer("Ann"), `"Ann" has more than one promise`),
    (Problem.repeated_item("Dial"), `"Dial" is in one work list twice`),
    (
      Problem.spelled_two_ways("Dial", "dial "),
      `"Dial" and "dial " differ only in case, spacing or how an accent was typed`,
    ),
    (Problem.unknown_backer("Anne"), `"Anne" has made no promise`),
    (
      Problem.left_out_backer("Ann"),
      `"Ann" is missing from promises, but promised before. If it has left, list it with a cap of 0`,
    ),
    (
      Problem.newcomer_declined("Ann"),
      `"Ann" can't decline, since it promised after the work was agreed`,
    ),
    (Problem.repeated_answer("Ann"), `"Ann" has more than one answer`),
    (Problem.newcomer_answered("Ann"), `"Ann" can't answer, since it joined in this revision`),
    (Problem.answered_and_declined("Ann"), `"Ann" has both answered and declined`),
    (Problem.mixed_answer("Ann"), `"Ann" has an answer with yes, and also up_to or items`),
    (
      Problem.accepts_unlisted("Ann", "Dail"),
      `"Ann" accepts "Dail", which isn't in this revision's work`,
    ),
    (Problem.unknown_item("Dail"), `"Dail" is in no work list`),
    (Problem.in_revision(2, :unknown_item("Dail")), `in revision 2, "Dail" is in no work list`),
    (
      Problem.cannot_replace("Dial"),
      `"Dial" can't replace anything, since it isn't a replacement that's new in the revised list`,
    ),
    (
      Problem.replaces_unknown("Face", "Dail"),
      `"Face" replaces "Dail", which isn't in the list before`,
    ),
    (
      Problem.replaces_listed("Face", "Dial"),
      `"Face" replaces "Dial", which is still in the revised list`,
    ),
    (Problem.replaced_twice("Face", "Dial"), `"Face" replaces "Dial", which is already replaced`),
    (Problem.returned_too_much("Ann"), `more was returned to "Ann" than it paid`),
    (
      Problem.match_out_of_order("Trust", "Ann"),
      `"Trust" matches "Ann", who has to be a backer earlier in the order`,
    ),
  )

  expect "{problem}" == message
}
