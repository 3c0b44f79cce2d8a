// The items of a restorer's work list, and the money that they're priced in.
import json { Json }
import unicode

// An amount in the restoration's one currency.
pub type Amount = Decimal(2)
pub type Money = Amount where it >= 0

pub type Name = Text where not it.is_blank(), "can't be blank"

// Names that have the same key differ only in case, in spacing, or in how an accent was typed.
pub fn key_of(name: Name) -> Text { unicode.name_key(unicode.words(name).join(" ")) }

// What is done to a part. Scaffolding, surveys and fees are `other`.
pub type Treatment = repair | replacement | other

// An item keeps its name from one list to the next, unless a new item replaces it.
pub data Item {
  name: Name,
  kind: Name,
  treatment: Treatment,
  cost: Money,
  replaces: List<Name> = [],  // The items of the list before that continue as this one.
}

pub Item is Json { omits_defaults = true }

// Whether the costs add up to no more than the largest Money, so that no sum of shares overflows.
pub spec fn has_total_that_fits(items: [Item]) -> Bool {
  items.sum(item => item.cost.units) <= Int.max_value()
}

// Whether this revised item is what became of the previous item with that name.
pub spec fn continues(item: Item, name: Name) -> Bool {
  item.name == name or item.replaces.has(name)
}

// Whether no name continues as two of the items.
pub spec fn is_unambiguous(items: [Item]) -> Bool {
  every at in 0..items.size, other in 0..items.size, name: Name {
    if continues(items[at], name) and continues(items[other], name) { at == other }
  }
}

// Whether the map has the position of the item that each name continues as, and nothing else.
pub spec fn is_index_of(index: Map<Name, Int>, items: [Item]) -> Bool {
  (every at in 0..items.size, name: Name {
    if continues(items[at], name) { index.get(name) == at }
  }) and every name, at in index { 0 <= at < items.size and continues(items[at], name) }
}

// Finds each revised item by its own name, and by the names of those that it replaces.
pub fn index_of(items: [Item]) -> Map<Name, Int> {
  proved require is_unambiguous(items)

  claim is_index_of(result, items)

  var index = Map<Name, Int>()
  for at, item in items {
    invariant every name, place in index { 0 <= place < at and continues(items[place], name) }
    invariant every done in 0..at, name: Name {
      if continues(items[done], name) { index.has(name) }
    }

    index[item.name] = at
    for count, replaced in item.replaces {
      invariant every done in 0..at, name: Name {
        if continues(items[done], name) { index.has(name) }
      }

      invariant index.has(item.name) and every name in item.replaces[..count] { index.has(name) }

      index[replaced] = at
    }
  }

  index
}
