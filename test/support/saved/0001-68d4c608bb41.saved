// `stet accept` wrote this. Don't edit it (stet doc SCHEMAS).
stet 55
program src/main.stet

type ./src/main.Tables in json by std/format.Coded<std/jsonwalk.Format>
  sum -	40ab5456f6206e840aa82bfa2946400d read
  step 1 7d5e75f8	-	61e79f03a2a3369c	new

copy from_deps/local_sparsetable/compact.stet	import
  import bytes { Bytes }
  import json { Json }
  import ./packed { Offset }

copy from_deps/local_sparsetable/compact.stet	CompactTable
  pub data CompactTable<T: Owned> {
    columns: Size,
    defaults: List<T>,
    offsets: List<Offset>,
    row_sets: List<i32>,
    slot_sets: List<i32>,
    values: List<T>,
  }
    where offsets.size == defaults.size
      and row_sets.size == defaults.size
      and slot_sets.size == values.size

copy from_deps/local_sparsetable/compact.stet	CompactTable is Json
  pub CompactTable<T: Owned + Json> is Json

copy from_deps/local_sparsetable/compact.stet	CompactTable is Bytes
  pub CompactTable<T: Owned + Bytes<For>> is Bytes

copy from_deps/local_sparsetable/packed.stet	import
  import bytes { Bytes }
  import json { Json }

copy from_deps/local_sparsetable/packed.stet	Offset
  pub type Offset = Int where -(1 << 56) <= it <= 1 << 56

copy from_deps/local_sparsetable/packed.stet	Table
  pub data Table<T: Owned> {
    columns: Size,
    defaults: List<T>,
    offsets: List<Offset>,
    owners: List<i32>,
    values: List<T>,
  } where offsets.size == defaults.size and owners.size == values.size

copy from_deps/local_sparsetable/packed.stet	Table is Json
  pub Table<T: Owned + Json> is Json

copy from_deps/local_sparsetable/packed.stet	Table is Bytes
  pub Table<T: Owned + Bytes<For>> is Bytes

copy from_deps/local_sparsetable/sparsetable.stet	import
  import ./compact
  import ./packed

copy from_deps/local_sparsetable/sparsetable.stet	Table
  pub type Table<T: Owned> = packed.Table<T>

copy from_deps/local_sparsetable/sparsetable.stet	CompactTable
  pub type CompactTable<T: Owned> = compact.CompactTable<T>

copy src/main.stet	import
  import json { Json }
  import ../from_deps/local_sparsetable/sparsetable { CompactTable, Table }

copy src/main.stet	Tables
  data Tables { ordinary: Table<Text>, compact: CompactTable<Text> }

copy src/main.stet	Tables is Json
  Tables is Json { is_saved = true }
