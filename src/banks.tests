test "the firewall admits the attempt's hosts and the frame's own cell, and nobody else" {
  var bank = Bank.new(1, 2)
  number = bank.allocate(0, 0, Mask.only(3))
  expect bank.write(3, number, 30) and bank.write(1, number, 10)
  expect not bank.write(2, number, 20)
  expect bank.frames[number].word == 10
}

test "a released frame is wiped, and closed to its borrower" {
  var bank = Bank.new(1, 1)
  number = bank.allocate(0, 0, Mask.only(3))
  expect bank.write(3, number, 30)
  bank.release(number)
  expect not bank.write(3, number, 31)
  expect bank.frames[number].word == 0 and bank.free == [number]
}

test "what a cell left in a free frame doesn't reach the next attempt" {
  var bank = Bank.new(1, 1)
  expect bank.write(1, 0, 99)
  number = bank.allocate(0, 0, Mask.only(1))
  expect bank.frames[number].word == 0
}

test "a lost bank has nothing to give" {
  var bank = Bank.new(0, 3)
  bank.lose()
  expect bank.free.is_empty() and bank.frames.count(frame => frame.holder is :lost) == 3
}
