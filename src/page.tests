fn sent_by(fill: fn(edit Page)) -> List<u8> {
  var page = Page(), sent = List<u8>()
  fill(edit page)
  page.finish(piece => sent.extend(piece))
  sent
}

test "a number is written in decimal" (number: Size) {
  expect sent_by((edit page) => page.add_number(number)) == "{number}".bytes
}

test "each power of ten takes one more digit" {
  number = 10.pow(each(0..=16)) - each(0, 1)
  expect sent_by((edit page) => page.add_number(number)) == "{number}".bytes
}
