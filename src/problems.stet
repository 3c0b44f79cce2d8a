// Why a restoration was refused.
import ./work { Name }

pub type Problem =
  | repeated_backer(Name)
  | repeated_item(Name)
  | spelled_two_ways(Name, Name)
  | unknown_backer(Name)
  | left_out_backer(Name)
  | newcomer_declined(Name)
  | repeated_answer(Name)
  | newcomer_answered(Name)
  | answered_and_declined(Name)
  | mixed_answer(Name)
  | accepts_unlisted(backer: Name, item: Name)
  | unknown_item(Name)
  | unknown_kind(Name)
  | cannot_replace(Name)
  | replaces_unknown(item: Name, replaced: Name)
  | replaces_listed(item: Name, replaced: Name)
  | replaced_twice(item: Name, replaced: Name)
  | match_out_of_order(backer: Name, matched: Name)
  | returned_too_much(Name)
  | too_large
  | in_revision(number: Int, problem: Problem)  // The mistake is in that earlier revision.

Problem is Shown {
  fn text(self) -> Text {
    match self {
      :repeated_backer(backer) => "\"{backer}\" has more than one promise"
      :repeated_item(item) => "\"{item}\" is in one work list twice"
      :spelled_two_ways(first, second) =>
        "\"{first}\" and \"{second}\" differ only in case, spacing or how an accent was typed"
      :unknown_backer(backer) => "\"{backer}\" has made no promise"
      :left_out_backer(backer) => "\"{backer}\" is missing from promises, but promised before. If it has left, list it with a cap of 0"
      :newcomer_declined(backer) =>
        "\"{backer}\" can't decline, since it promised after the work was agreed"
      :repeated_answer(backer) => "\"{backer}\" has more than one answer"
      :newcomer_answered(backer) => "\"{backer}\" can't answer, since it joined in this revision"
      :answered_and_declined(backer) => "\"{backer}\" has both answered and declined"
      :mixed_answer(backer) => "\"{backer}\" has an answer with yes, and also up_to or items"
      :accepts_unlisted(backer, item) =>
        "\"{backer}\" accepts \"{item}\", which isn't in this revision's work"
      :unknown_item(item) => "\"{item}\" is in no work list"
      :unknown_kind(kind) => "\"{kind}\" isn't in the list of kinds"
      :cannot_replace(item) => "\"{item}\" can't replace anything, since it isn't a replacement that's new in the revised list"
      :replaces_unknown(item, replaced) =>
        "\"{item}\" replaces \"{replaced}\", which isn't in the list before"
      :replaces_listed(item, replaced) =>
        "\"{item}\" replaces \"{replaced}\", which is still in the revised list"
      :replaced_twice(item, replaced) =>
        "\"{item}\" replaces \"{replaced}\", which is already replaced"
      :match_out_of_order(backer, matched) =>
        "\"{backer}\" matches \"{matched}\", who has to be a backer earlier in the order"
      :returned_too_much(backer) => "more was returned to \"{backer}\" than it paid"
      :too_large => "the amounts are too large to add up"
      :in_revision(number, problem) => "in revision {number}, {problem}"
    }
  }
}
