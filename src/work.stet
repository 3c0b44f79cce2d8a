// The items of a restorer's work list, and the money that they're priced in.
import json { Json }
import unicode

// An amount in the restoration's one currency.
pub type Amount = Decimal(2)
pub type Money = Amount where it >= 0

pub type Name = Text where not it.is_blank(), "can't be blank"

// Names that have the same key differ only in case, in spacing, or in how an accent was typed.
pub fn key_of(name: Name) -> Text { unicode.name_key(unicode.words(name).join(" ")) }

// What is done to a part. Scaffolding, surveys and fees are `other`.
pub type Treatment = repair | replacement | other

// An item keeps its name from the agreed list to the revised one, unless a new item replaces it.
pub data Item {
  name: Name,
  kind: Name,
  treatment: Treatment,
  cost: Money,
  replaces: List<Name> = [],  // The agreed items that continue as this one.
}

pub Item is Json { omits_defaults = true }

// Whether the costs add up to no more than the largest Money, so that no sum of shares overflows.
pub spec fn has_total_that_fits(items: [Item]) -> Bool {
  items.sum(item => item.cost.units) <= Int.max_value()
}

// Whether the map has just these items, each under its name.
pub spec fn is_index_of(index: Map<Name, Item>, items: [Item]) -> Bool {
  (every item in items { index.get(item.name) == item })
    and every name, item in index { item.name == name and items.has(item) }
}

pub fn by_name(items: [Item]) -> Map<Name, Item> {
  claim if items.all_distinct(item => item.name) { is_index_of(result, items) }

  Map.of(items, item => (item.name, item))
}
