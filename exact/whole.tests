test "arithmetic carries on past the ends of an i128" {
  most = Whole(i128.max_value())
  least = Whole(i128.min_value())
  expect "{most.plus(Whole(1)).integer()}" == "170141183460469231731687303715884105728"
  expect "{least.minus(Whole(1)).integer()}" == "-170141183460469231731687303715884105729"
  expect "{least.times(Whole(-2)).integer()}" == "340282366920938463463374607431768211456"
}

test "a number is the same however it's held" (number: i128) {
  expect Whole.large(Integer.from_i128(number)).compare(Whole(number)) == 0
}
