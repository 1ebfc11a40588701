test "an assisted flight sets no best until it's undone to turn 0" {
  var logbook = Logbook()
  logbook.take_over(Flight { moves: [:rest, :taunt], is_assisted: true })
  _ = logbook.give_up()
  for is_best in [false, false, true] {
    _ = logbook.undo()
    var flown_on = copy logbook
    flown_on.record(:rest)
    expect flown_on.record_win() == is_best
    expect (flown_on.best is not none) == is_best
  }
}
