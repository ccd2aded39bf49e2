import ./helpers { chart_of, cloth_of }

test "a sweater unravels from the right of its collar, back and forth" {
  expect unravel_chart(["CGR", "ntp", "mwC"])
    == [:rose, :gold, :cream, :navy, :teal, :plum, :cream, :wine, :moss]
}

test "a chart reads back as it was drawn" {
  expect chart_of(cloth_of(["CGR", "ntp", "mwC", "nnG"])) == ["CGR", "ntp", "mwC", "nnG"]
}

test "the same yarn is knitted from the hem up at another width" {
  stitches = cloth_of(["CGR", "ntp", "mwC"]).stitches
  expect chart_of(Cloth { stitches, width: 2, starts_at: :hem }) == [" m", "Cw", "pt", "Cn", "GR"]
}

test "an empty cloth has no rows" {
  cloth = Cloth { stitches: [], width: 3, starts_at: each(Edge.all) }
  expect cloth.height() == 0 and cloth.color_at(Spot { column: 2, row: 0 }) is none
}

test "only a woolly stitch inside the cloth is woolly" {
  cloth = cloth_of(["Cn"])
  spot = Spot { column: each(-1..=2), row: each(-1..=1) }
  expect cloth.is_woolly_at(spot) == (spot == Spot { column: 0, row: 0 })
}
