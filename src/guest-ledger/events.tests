fn web(number: Int) -> Page { Page { guest: "web", number } }

test "each kind of event is read" {
  expect parse("guest web 4") == :guest("web", 4)
  expect parse("inflate web 1") == :inflate(web(1))
  expect parse("deflate web 2") == :deflate(web(2))
  expect parse("write web 3") == :write(web(3))
  expect parse(" merge\tweb 0  db 7 ") == :merge(web(0), Page { guest: "db", number: 7 })
}

test "an event shows as the line that it came from" {
  line = each("guest web 4", "inflate web 1", "deflate web 2", "write web 3", "merge web 0 db 7")
  expect parse(line) is some(event) and "{event}" == line
}

test "every number reaches its event unchanged, however large" (a: Size, b: Size) {
  expect parse("guest web {a}") == :guest("web", a)
  expect parse("inflate web {a}") == :inflate(web(a))
  expect parse("deflate web {a}") == :deflate(web(a))
  expect parse("write web {a}") == :write(web(a))
  expect parse("merge web {a} web {b}") == :merge(web(a), web(b))
}

test "blank lines and comments hold no event" {
  expect parse(each("", " \t", "#", "  # guest web 4")) is none
}

test "a comment takes a whole line, and needn't be UTF-8" {
  expect parse("write web 1 # why") fails :wrong_operands("write GUEST PAGE")
  expect parse("guest #1 4") == :guest("#1", 4)
  expect parse(['#', 0xff]) is none
}

test "a CR is refused between two words, and is just a space at either end of a line" {
  expect parse(each("# why\rwrite web 1", "write web 1\r# why", "write\rweb 1")) fails :lone_cr
  expect parse(each("\rwrite web 1", "write web 1\r")) == :write(web(1))
  expect parse(each("\r", "# why\r")) is none
}

test "each event takes exactly its own operands" {
  verb = each("inflate", "deflate", "write")
  expect parse("{verb}{each("", " web", " web 1 2")}") fails :wrong_operands("{verb} GUEST PAGE")
  expect parse("guest web 4 5") fails :wrong_operands("guest NAME PAGES")
  expect parse("merge web 1 db 2 3") fails :wrong_operands("merge GUEST PAGE GUEST PAGE")
}

test "a malformed line says what's wrong with it" {
  expect parse([0xff]) fails :not_utf8
  expect parse("swap web 1") fails :unknown_event("swap")
  expect parse("guest web") fails :wrong_operands("guest NAME PAGES")
  expect parse("write web 1 2") fails :wrong_operands("write GUEST PAGE")
  expect parse("merge web 1 db") fails :wrong_operands("merge GUEST PAGE GUEST PAGE")
}

test "a number is plain digits, up to 2^56" {
  expect parse("guest web 72057594037927936") == :guest("web", 1 << 56)
  word = each("-1", "+1", "1.0", "0x10", "72057594037927937", "99999999999999999999")
  expect parse("guest web {word}") fails :bad_number(word)
  expect parse("inflate web {word}") fails :bad_number(word)
  expect parse("merge web {word} db 0") fails :bad_number(word)
  expect parse("merge web 0 db {word}") fails :bad_number(word)
}
