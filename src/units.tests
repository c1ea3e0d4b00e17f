test nearest_ms {
  499   => 0
  500   => 1
  -500  => 0
  -501  => -1
  -2000 => -2
}
