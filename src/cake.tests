// These tests play the finished SVG, and watch the candles.
import ./samples { Sample, between_birthdays }
import ./scene { Scene }

test "there's a candle for each year, and they flare at each birthday" {
  scene = Scene(Sample.alone.people())
  for day in scene.party.birthdays() {
    calm = scene.flame_heights(day.marked)
    flaring = scene.flame_heights(day.growth)
    expect calm.count(height => height > 0.0) == day.age.years()
    expect every nth in 0..day.age.years() { flaring[nth] > 2.0 * calm[nth] }
  }
}

test "between birthdays, no candle flares and none is added" {
  scene = Scene(between_birthdays())
  for stop in scene.party.stops.filter(stop => not stop.age.is_birthday()) {
    calm = scene.flame_heights(scene.party.birthday(stop.age.years()).marked)
    expect every tick in stop.start..=stop.end { scene.flame_heights(tick) == calm }
  }
}
