test "the packed rules give listed, blank and default effects" {
  expect effect_of(:water, :frost) == :freezes
  expect effect_of(:sand, :fire) == :nothing

  // Lava's default is to cool, so its one blank is stored as an entry.
  expect effects.defaults[Int(Terrain.lava)] == :cools
  expect effect_of(:lava, :wind) == :cools and effect_of(:lava, :fire) == :nothing
}
