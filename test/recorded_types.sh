#!/bin/sh
# Releases a program that recorded its saved tables under an earlier version of the package. The
# record, in support/saved, names the files that declare Table, CompactTable and Offset. If one of
# those types moves, every such program is refused until its author runs `stet accept` again.
. test/support/common.sh
enter_new_importer user
cp -r "$package/test/support/saved" saved

cat > src/main.stet <<'STET'
import json { Json }
import local/sparsetable { CompactTable, Table, pack, pack_compact }

data Tables { ordinary: Table<Text>, compact: CompactTable<Text> }
Tables is Json { is_saved = true }

fn main() {
  ordinary = pack<Text>(1, 1, [], "e", (a, b) => a == b)
  compact = pack_compact<Text>(1, 1, [], "e", (a, b) => a == b, _ => false)
  loaded = json.decode<Tables>(json.encode(Tables { ordinary, compact }))
  Console.print("{loaded.ordinary.defaults} {loaded.compact.defaults}")
}
STET

stet release > report 2>&1 || { cat report; exit 1; }
test "$(out/main)" = '["e"] ["e"]'
