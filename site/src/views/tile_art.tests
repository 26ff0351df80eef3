import ../grid { Side }

test "each shape of rail is drawn turned to the sides that it joins" {
  rails = each(Rails.across, :upright, :north_east, :north_west, :south_east, :south_west)
  drawn: List<Side> = if rails is :across | :upright { [:west, :east] } else { [:north, :east] }
  for side in drawn {
    expect rails.sides.has(Side.all[(Int(side) + turn_of(rails) / 90) % 4])
  }
}
