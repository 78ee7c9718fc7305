const gather = Bill { step: 0, costs: [200, 50] }
const pass = Bill { step: 1, costs: [30, 40] }

test "each lock pays its own way" {
  expect spend([300, 300], [gather, pass, pass])
    == Account { made: 3, left: [40, 170], unfinished_step: none }
}

test "hair that's exactly long enough finishes" {
  expect spend([230, 90], [gather, pass])
    == Account { made: 2, left: [0, 0], unfinished_step: none }
}

test "one short lock stops them all, partway through a step" {
  expect spend([900, 129], [gather, pass, pass])
    == Account { made: 2, left: [670, 39], unfinished_step: 1 }
}

test "a cheap move isn't made after one that failed" {
  expect spend([100, 100], [gather, pass])
    == Account { made: 0, left: [100, 100], unfinished_step: 0 }
}

test "with no steps, all the hair is left" {
  expect spend([100], []) == Account { made: 0, left: [100], unfinished_step: none }
}
