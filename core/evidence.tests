test state_of {
  none => :unknown
  -1   => :free
  0    => :occupied
  1    => :occupied
}

fn after(count: Size, sighting: Sighting, start: Evidence?) -> Evidence? {
  var evidence = start
  for _ in 0..count { evidence = updated(evidence, sighting, Weights {}) }
  evidence
}

test "each sighting adds its weight" {
  expect after(2, :hit, none) == 34
  expect after(2, :pass, none) == -16
  expect after(1, :pass, after(1, :hit, none)) == 9
}

test "the firmest obstacle is forgotten after 9 passes" {
  firmest = after(1000, :hit, none)
  expect firmest == 70
  expect state_of(after(8, :pass, firmest)) == :occupied
  expect state_of(after(9, :pass, firmest)) == :free
}

fn after_a_light_pass(pass: Weight) -> Evidence {
  updated(none, :light_pass, Weights { pass, free_limit: 32_767 })
}

test after_a_light_pass {
  8      => -1
  24     => -3
  1      => -1  // An eighth is rounded up.
  7      => -1
  9      => -2
  32_767 => -4096
}

test "the firmest obstacle is forgotten after 71 light passes" {
  expect state_of(after(70, :light_pass, 70)) == :occupied
  expect state_of(after(71, :light_pass, 70)) == :free
}

test "the emptiest cell is occupied after 3 hits" {
  emptiest = after(1000, :pass, none)
  expect emptiest == -40
  expect state_of(after(2, :hit, emptiest)) == :free
  expect state_of(after(3, :hit, emptiest)) == :occupied
}

test "the largest weights don't overflow" {
  weights = Weights { hit: 32_767, pass: 32_767, occupied_limit: 32_767, free_limit: 32_767 }
  expect updated(32_767, :hit, weights) == 32_767
  expect updated(-32_767, :pass, weights) == -32_767
}
