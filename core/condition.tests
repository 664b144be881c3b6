fn at(seconds: Int) -> Moment { Moment.epoch() + seconds * 1s }

test "a member isn't available until it's reported healthy" {
  expect not Condition {}.is_available()
  expect Condition {}.after_report(:healthy, at(1), at(1)).is_available()
  expect not Condition {}.after_report(:unhealthy, at(1), at(1)).is_available()
}

test "a delayed report doesn't replace a later one" {
  latest = Condition {}.after_report(each(Health.all), at(5), at(5))
  expect latest.after_report(each(Health.all), at(4), at(6)) == latest
}

test "of two reports with the same date, the unhealthy one wins in either order" {
  (first, second) = each((Health.healthy, Health.unhealthy), (Health.unhealthy, Health.healthy))
  condition = Condition {}.after_report(first, at(5), at(5)).after_report(second, at(5), at(6))
  expect condition.health == :unhealthy
}

test "a report dated far in the future doesn't hide the ones that follow" {
  condition = Condition {}.after_report(:healthy, at(9_000_000), at(5))
  expect condition.after_report(:unhealthy, at(6), at(6)).health == :unhealthy
}

test "reports are still heard after the clock is set back" {
  condition = Condition {}.after_report(:healthy, at(3600), at(3600))
  expect condition.after_report(:unhealthy, at(7), at(7)).health == :unhealthy
  expect condition.after_report(:healthy, at(6), at(7)).health == :healthy

  // A delayed one that disagrees leaves the health in doubt, until the next.
  in_doubt = condition.after_report(:unhealthy, at(6), at(7))
  expect in_doubt.health is none
  health = each(Health.all)
  expect in_doubt.after_report(health, at(8), at(9)).health == health
}
