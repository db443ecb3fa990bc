#!/bin/sh
# Saves a table of items by the lines of README.md's example of saving, and loads it by them in a
# program whose item has a second version. It does that for both kinds of table.
. test/support/common.sh

# Prints the example's lines that match a pattern, for items in this kind of table.
documented() {
  readme_code 'Saving a table' | sed -nE "s/Table<Text>/$kind<Item>/; /$1/p"
}

write_main() {
  {
    echo 'import json { Json }'
    echo "import local/sparsetable { $kind }"
    documented '^(type |[A-Za-z]+ is )'
    cat
  } > src/main.stet

  stet accept
  stet build src/main.stet --dev -o main
}

try() {
  kind=$1
  enter_new_importer "$kind"

  write_main <<STET
data Item { price: u32 }
Item is Json

fn main() {
  cells = [sparsetable.Cell { row: 0, column: 1, value: Item { price: 3 } }]
  actions: $kind<Item> = sparsetable.$2
$(documented '^  saved = ')
  if saved != json.encode(actions) { panic("the saved form isn't the table's own") }
  Console.print(saved)
}
STET

  first=$(./main)
  write_main <<STET
data ItemV1 { price: u32 }
ItemV1 is Json

data Item { price: Int }
Item is Json {
  version = 2
  fn upgrade(take old: ItemV1) -> Item { Item { price: Int(old.price) * 100 } }
}

// Stet would refuse the upgrade if the program saved its items in no other place.
data Basket { items: List<Item> }
Basket is Json { is_saved = true }

fn load(saved: Str) -> $kind<Item> {
$(documented '^  loaded = ')
  loaded
}

fn print_prices(actions: $kind<Item>) {
  Console.print("{List.filled_by(3, column => actions.get(0, column)?.price else -1)}")
}

fn main() {
  _ = json.decode<Basket>(\`{"items":[]}\`)
  actions = load(\`$first\`)
  print_prices(actions)

  // A price that's already in cents isn't upgraded again.
$(documented '^  saved = ')
  print_prices(load(saved))
}
STET

  ./main > printed
  printf '[0, 300, 0]\n[0, 300, 0]\n' | diff - printed
}

try Table 'pack(1, 3, cells, Item { price: 0 }, (a, b) => a == b)'
try CompactTable 'pack_compact(1, 3, cells, Item { price: 0 }, (a, b) => a == b, _ => false)'
