// A closure names all of its arrays in one call, since a second call could name one of them again.

import ./four_calls { Call }

test "an array that's named again in a later call is refused, with nothing changed" {
  var ids = [0, 1, 2], names = ['a', 'b', 'c']
  refusal = each(Call.all).refusal([1, 2, 0], (edit arrays) => {
    arrays.move(edit ids)
    arrays.move(edit names)
    arrays.move(edit ids)
  })

  expect ids == [0, 1, 2] and names == ['a', 'b', 'c']
  expect refusal is not none
}
