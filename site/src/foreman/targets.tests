test "the targets are a quarter more than the foreman's time and gravel" {
  set_time_limit(2m)
  expect targets_for(1) == :set(Figures { seconds: 80, tenths: 182 })
  expect targets_for(2) == :set(Figures { seconds: 95, tenths: 177 })
  expect targets_for(3) == :set(Figures { seconds: 189, tenths: 426 })
}

test "a site that the foreman gives up on has no targets" {
  set_time_limit(2m)
  expect targets_for(each(344, 784)) == :unset
}
