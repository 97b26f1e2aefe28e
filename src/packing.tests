fn row(numbers: [Int]) -> Version {
  :live(numbers.map(n => Cell { value: :int(n), writer: :inserted(1), is_key: false }))
}

test "an update keeps just its new fields, even one that differs only by its mark" {
  var cells = copy row([1, 2, 3, 4]).cells()
  cells[1].writer = :edited(2)
  cells[3].value = :null
  change = Change { id: ("t", 1), before: row([1, 2, 3, 4]), after: :live(cells) }
  expect pack(change).after == :updated([(1, cells[1]), (3, cells[3])])
  expect pack(change).unpack() == change
}
