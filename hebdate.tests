test "a year's shape is given only for the years that the library covers" {
  expect year_shape(5787)?.length == 385
  expect year_shape(each(4000, 6999)) is not none
  expect year_shape(each(Int.min_value(), 0, 3999, 7000, Int.max_value())) is none
}
