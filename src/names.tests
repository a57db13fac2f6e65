import unicode
import ./fixtures { amounts, settled }

// Every name and label of a sale is a Name. The ranges have all of Unicode's invisible characters.
test "a name always leaves a mark on the page, and any letter or digit is enough" {
  (first, end) = each((0, 0x2_0000), (0xe_0000, 0xe_1000))
  var misjudged = List<Text>()
  for code in first..end {
    char = Char.of(u32(code)) else continue
    is_name = Name.of(" {char} ") is not none
    is_drawn =
      unicode.display_width(unicode.trim("{char}")) > 0 and not unicode.is_default_ignorable(char)
    is_enough = is_drawn and (unicode.is_letter(char) or unicode.is_digit(char))
    if is_name and not is_drawn or is_enough and not is_name { misjudged.push(code.hex(4)) }
  }

  expect misjudged == []

  // Persian has a non-joiner inside its words.
  expect Name.of("علی\u{200c}رضا") is not none
}

test "names that differ only in case are one payee, but a doubled space makes two" {
  settlement = settled(`
    "fees": [
      {"label": "Search", "payee": "Weiß Title", "charge": {"flat": 100}, "paid_by": "buyer"},
      {"label": "Policy", "payee": "WEISS TITLE", "charge": {"flat": 900}, "paid_by": "buyer"},
      {"label": "Courier", "payee": "Weiss  Title", "charge": {"flat": 25}, "paid_by": "buyer"}]
    `)
  expect amounts(settlement.payees) == ["Weiß Title 1000.00", "Weiss  Title 25.00", "Sam 300000.00"]
  expect settlement.payees[0].purposes == ["Search", "Policy"]
}
