// An object apart from where it stands: in a tray, on a sheet or among the extras.
import ./scene { Thing }
import ./words { Color, Noun }

pub data Item { noun: Noun, color: Color }

pub fn item_of(thing: Thing) -> Item { Item { noun: thing.noun, color: thing.color } }

// This is the word list's order, which gives nothing away.
pub fn in_order(items: [Item]) -> List<Item> {
  claim every item: Item { copies(item, result) == copies(item, items) }

  items.sorted_by(item => (Int(item.noun), Int(item.color)))
}

pub proof fn order_is_forgotten(first: List<Item>, second: List<Item>) {
  claim (in_order(first) == in_order(second))
    == every item: Item { copies(item, first) == copies(item, second) }

  if every item: Item { copies(item, first) == copies(item, second) } {
    permutation_sorted(
      in_order(first),
      in_order(second),
      (a, b) => (Int(a.noun), Int(a.color)) < (Int(b.noun), Int(b.color)),
    )
  }
}

pub spec fn copies(item: Item, items: [Item]) -> Int { items.count(other => other == item) }

pub spec fn placed(item: Item, things: [Thing]) -> Int {
  things.count(thing => thing.noun == item.noun and thing.color == item.color)
}

// There's an item for each thing, with none used twice.
pub spec fn is_made_from(things: [Thing], items: [Item]) -> Bool {
  every item: Item { placed(item, things) <= copies(item, items) }
}
