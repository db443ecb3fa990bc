// Packs a game's rules for what each spell does to each kind of terrain, and shows the result.

import json
import sparsetable { Cell, Table }

type Terrain = grass | forest | water | ice | sand | rock | lava
type Spell = fire | frost | rain | quake | growth | wind
type Effect = nothing | burns | boils | freezes | melts | cools | floods | cracks | blooms | drifts

fn rule(terrain: Terrain, spell: Spell, effect: Effect) -> Cell<Effect> {
  Cell { row: Int(terrain), column: Int(spell), value: effect }
}

fn pack_rules() -> Table<Effect> {
  rules = [
    rule(:grass, :fire, :burns),
    rule(:grass, :growth, :blooms),
    rule(:forest, :fire, :burns),
    rule(:forest, :rain, :blooms),
    rule(:forest, :growth, :blooms),
    rule(:water, :fire, :boils),
    rule(:water, :frost, :freezes),
    rule(:water, :rain, :floods),
    rule(:ice, :fire, :melts),
    rule(:ice, :quake, :cracks),
    rule(:sand, :wind, :drifts),
    rule(:rock, :quake, :cracks),
    rule(:lava, :frost, :cools),
    rule(:lava, :rain, :cools),
    rule(:lava, :quake, :floods),
    rule(:lava, :growth, :cools),
    rule(:lava, :wind, :cools),
  ]

  sparsetable.pack(Terrain.all.size, Spell.all.size, rules, :nothing, (a, b) => a == b)
}

// A constant is packed as the program is built, so only the arrays are left in it.
const effects: Table<Effect> = pack_rules()

fn effect_of(terrain: Terrain, spell: Spell) -> Effect {
  effects.get(Int(terrain), Int(spell)) else panic("every terrain and spell is in the table")
}

fn line(heading: Str, cells: [Text]) -> Text {
  "{heading.pad_end(8)}{cells.map(cell => cell.pad_end(9)).join("")}".trim_end()
}

fn main() {
  Console.print(line("", Spell.all.map(spell => "{spell.name}")))
  for terrain in Terrain.all {
    row = Spell.all.map(spell => effect_of(terrain, spell))
    Console.print(line(terrain.name, row.map(effect => if effect is :nothing {
      "."
    } else {
      "{effect.name}"
    })))
  }

  Console.print(
    "\nThose {effects.rows() * effects.columns} cells are packed into {effects.values.size} slots:"
  )
  Console.print(json.encode(effects))
}
