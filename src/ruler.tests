fn read_offsets(text: Str) -> List<F64> { offsets(from_lowest(parse_positions(text))) }

test "a position is read exactly" {
  expect parse_position("1.6") == 160_000_000_000_000_000_000
  expect parse_position("-.5") == -50_000_000_000_000_000_000
  expect parse_position("+002.") == 200_000_000_000_000_000_000
  expect parse_position("0.00000000000000000001") == 1
  expect parse_position("-1000000000000") == -max_units
}

test "anything but a plain decimal is refused" {
  word = each("", "-", ".", "--1", "-+1", "1.-2", "1.2.3", "1,6", "1e3", "nan", "1_0", "2mm")
  expect parse_position(word) is none
}

test "a position that can't be held exactly is refused" {
  word = each("0.000000000000000000001", "1000000000000.1", "99999999999999999999")
  expect parse_position(word) is none
}

test "comments, blank lines and a byte-order mark are skipped" {
  expect read_offsets("\u{feff}# top edge\r\n1 2\t4\r\n\r\n8 # torn, 9\n") == [0.0, 1.0, 3.0, 7.0]
  expect read_offsets("# nothing\n").is_empty()
}

test "a comment ends with its line, even if that ends in a lone CR" {
  expect read_offsets("0\r2 # torn\r4\r6\r") == [0.0, 2.0, 4.0, 6.0]
}

table LineEnd         | written: Str {
  lf                  | "\n"
  cr_lf               | "\r\n"
  cr                  | "\r"
  vertical_tab        | "\u{b}"
  form_feed           | "\u{c}"
  line_separator      | "\u{2028}"
  paragraph_separator | "\u{2029}"
}

data Line { millimeters: List<u8>, has_comment: Bool, end: LineEnd }

test "every position outside a comment is read, however the lines end" (lines: List<Line>) {
  var text = "", expected = List<Position>()
  for line in lines {
    text.add(" " + line.millimeters.map(at => "{at}").join(" "))
    if line.has_comment { text.add("# 7 was torn") }
    text.add(line.end.written)
    for at in line.millimeters { expected.push(i128(at) * 100_000_000_000_000_000_000) }
  }

  expect parse_positions(text) == expected
  expect parse_positions(text + "x") fails BadPosition { line_number: lines.size + 1, word: "x" }
}

test "a bad position is reported with its line" {
  expect parse_positions("1\n\n2 x3 4\n") fails BadPosition { line_number: 3, word: "x3" }
}

test "offsets start at the lowest hole, whatever the order" {
  expect read_offsets("3 -1 1") == [0.0, 2.0, 4.0]
}

test "a distant zero costs no precision" {
  expect read_offsets("999999999990.1 999999999991.7") == read_offsets("0 1.6")
}

test "no text makes the reader panic" (text: Text) {
  _ = read_offsets(text) catch BadPosition(_) { [] }
}

test "a position reads back as it was written" (position: Position) {
  digits = "{position.abs()}".pad_start(21, '0')
  sign = if position < 0 { "-" } else { "" }
  point = digits.size - 20
  expect parse_position("{sign}{digits[..point]}.{digits[point..]}") == position
}

test "trailing zeros change nothing" {
  expect parse_position("1.6" + "0".repeat(each(0..20))) == parse_position("1.6")
}

test "a position is rounded to the places that are shown, and zero gets no sign" {
  (word, shown) = each(
    ("1.23455", "1.2346"),
    ("-1.23455", "-1.2346"),
    ("9.99995", "10.0000"),
    ("-.05004", "-0.0500"),
    ("-0.00001", "0.0000"),
  )
  expect parse_position(word).map(position => format_position(position, 4)) == shown
}
