test "each passenger sits in just one of two coaches" {
  aboard: List<Station> = [:alder, :alder, :clover]
  expect riders_in(1, 2, aboard) == [Station.alder, Station.clover]
  expect riders_in(2, 2, aboard) == [Station.alder]
}
