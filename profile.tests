const most = Int.max_value()

test "a later part starts from what the earlier one left" {
  work = Profile.of([8, -5]).then(Profile.of([7, -9]))
  expect work.worst_peak() == 10
  expect work.min_net() == 1 and work.max_net() == 1
  expect work.is_safe(10) and not work.is_safe(9)
}

test "the start counts toward the peak" {
  expect Profile.of([]).worst_peak() == 0
  expect Profile.of([-4, 3]).worst_peak() == 0
  expect not Profile.of([-4]).is_safe(-1)
}

test "the highest and lowest use can be as far apart as an Int allows, and no further" {
  expect Profile.of([most, -most]).worst_peak() == most
  expect Profile.of([-most]).then(Profile.of([most])).max_net() == 0
  expect Profile.of([most, 1, -1]) fails :amount
  expect Profile.of([most, -most, -1]) fails :amount
  expect Profile.of([Int.min_value()]) fails :amount
  expect Profile.of([most]).then(Profile.of([1, -1])) fails :amount
}
