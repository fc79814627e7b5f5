test "a wild brood starts at once, brings everyone in, and lasts" {
  var rng = random.new(each(0..12))
  brood = wild_brood(edit rng)
  song = forecast(brood.ducklings)
  expect song.scenes[1].swimmers() == [:pip] and song.last_bar_with_sound() >= 24
  expect brood.names().all(name => song.scenes.any(scene => scene.is_swimming(name)))
}
