import unicode

fn portions(cell: Str) -> List<Text> { receivers(cell).map(it => "{it.0} {it.1.text()}") }

expect plain("  JOSÉ\u{a0} da  Conceição ") == "jose da conceicao"
expect plain("Jose\u{301}") == "jose"
expect plain("\u{feff}Ana\u{202f} Prado\u{200b} \u{2009}Filha") == "ana prado filha"
expect plain(each("\u{200e} Ana Prado", "Ana \u{2060}Prado")) == "ana prado"
expect kind("Doação") == :gift
expect kind("Compra e Venda") == :sale
expect kind("mortgage") fails Unreadable { .. }

test "no character that can't be seen changes a name" {
  for code in 0..=0xffff {
    letter = Char.of(u32(code)) else continue
    if not unicode.is_default_ignorable(letter) { continue }
    expect plain("{letter}An{letter}a {letter} Prado{letter}") == "ana prado"
  }
}

test "every word for a kind of deed is known" {
  expect kind(each("sale", "venda", "compra")) == :sale
  expect kind(each("gift", "donation")) == :gift
  expect kind(each("inheritance", "herança", "partilha", "inventário")) == :inheritance
  expect kind(each("transfer", "adjudicação", "dação em pagamento")) == :transfer
  expect is_title(each("Title", "título", "abertura"))
}

test "a date has its day first, unless it begins with the year" {
  expect "{date(each("03/04/1950", "3.4.1950", "3-4-1950", "1950-04-03"))}" == "1950-04-03"
}

test "an impossible or unclear date is refused" {
  expect date(
    each("", "31/02/1950", "29/02/1900", "3/4/50", "12/31/1950", "1950", "a/b/1950")
  ) fails Unreadable { .. }
}

test "a share of the property is read exactly" {
  cell = each("1/8", "2 / 16", "12.5%", "12,5 %", "0.125", "60 ha", "60,0000 hectares")
  expect amount(cell, ratio(480, 1)) == :of_property(ratio(1, 8))
}

test "a share can be a part of what the giver holds" {
  expect amount(each("all", "Tudo", "100% of share"), none) == :of_holding(fraction.one())
  half = each(
    "1/2 of her share",
    "1/2 of his share",
    "1/2 of their share",
    "50% do quinhão",
    "1/2 da parte",
    "0,5 da sua parte",
  )
  expect amount(half, none) == :of_holding(ratio(1, 2))
}

// It's for the chain to mark this as a break, and not for the reader to refuse it.
expect amount("5/4", none) == :of_property(ratio(5, 4))

test "a share that's empty, negative or unclear is refused" {
  cell = each(
    "",
    "0",
    "0/4",
    "1/0",
    "-1/4",
    "25",
    "half",
    "1/2/3",
    "%",
    "1.2.3%",
    "1 5%",
    ". 5",
    "1.200 ha",
    "0 ha",
  )
  expect amount(cell, ratio(480, 1)) fails Unreadable { .. }
}

expect amount("60 ha", none) fails Unreadable { .. }

test "receivers with no portion share what's left" {
  expect portions("Ana, Bento,Clara,") == ["Ana 1/3", "Bento 1/3", "Clara 1/3"]
  expect portions("Ana (1/2), Bento, Clara") == ["Ana 1/2", "Bento 1/4", "Clara 1/4"]
  expect portions("Ana (12,5%), Rui Costa e Silva") == ["Ana 1/8", "Rui Costa e Silva 7/8"]
}

test "portions have to make one" {
  cell = each(
    "",
    "A (1/2)",
    "A (2/3), B (2/3)",
    "A (1), B",
    "A (0), B",
    "A (widow), B",
    "(1/2), B",
    "A (1/2, B",
  )
  expect receivers(cell) fails Unreadable { .. }
}

test "a deed has one giver" {
  expect giver(" Ana  Prado ") == "Ana Prado"
  expect giver(each("", "Ana, Bento", "Ana (1/2)")) fails Unreadable { .. }
}

test "a name may be two people whatever its capitals, and whatever joins them" {
  expect may_be_two_people("RUI{each(" e ", " E ", " and ", " AND ", "; ")}EVA")
  expect not may_be_two_people(each("Rui E. Prado", "José Andrade", "Eva"))
}
