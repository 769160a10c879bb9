import ../helpers { accepted, refusals }
import ../rules/fraction { ratio }
import ./columns

const title = "T-1; 01/01/1900; title; ; Ana\n"
const run_on = "A deed has run onto the end of this line. Give it a line of its own."

test "a record has headings, a title and deeds" {
  record = accepted("""
    Imóvel: Sítio Alto
    Place: Ouro Fino, MG
    # A remark; which is left out
    {columns.order}

    T-1; 01/01/1900; title; ; José (2/3), Ana
    R-2; 02/01/1900; sale; JOSE; Ana (1/2), Rui (1/3), Eva; 20 ha; Paid: 3 "contos"; in cash
    Area: 80 ha
    """)

  expect (record.property, record.place) == ("Sítio Alto", "Ouro Fino, MG")
  expect record.names == ["José", "Ana", "Rui", "Eva"]
  expect record.title.owners.portions(fraction.one()) == [(0, ratio(2, 3)), (1, ratio(1, 3))]
  [sale] = record.deeds else panic("there's one deed")
  expect (sale.giver, sale.amount) == (0, :of_property(ratio(1, 4)))
  expect sale.split.portions(fraction.one())
    == [(1, ratio(1, 2)), (2, ratio(1, 3)), (3, ratio(1, 6))]
  expect sale.entry.note == `Paid: 3 "contos"; in cash`
}

test "a spreadsheet's rows can be pasted" {
  line = each(
    "R-2\t1/2/1950\tvenda\tAna\tRui, Eva\t1/2\t\r\n\t\t\t",
    "R-2 | 1/2/1950 | venda | Ana | Rui, Eva | 1/2",
    `R-2,1/2/1950,venda,Ana,"Rui, Eva",50%`,
    `"R-2";"1/2/1950";"venda";"Ana";"Rui, Eva";"0,5"`,
  )

  expect accepted("\u{feff}{title}{line}")
    == accepted("{title}R-2; 1/2/1950; sale; Ana; Rui, Eva; 1/2")
}

expect accepted("{title}#2; 1/1/1950; sale; Ana; Rui; 1/2").deeds.size == 1

test "a second area is refused, unless it's the same as the first" {
  text = "Area: 60 ha\n{title}R-2; 1/1/1950; sale; Ana; Rui; 30 ha\n"
  expect accepted("{text}Área: 60,0 ha").deeds[0].amount == :of_property(ratio(1, 2))
  expect refusals("{text}Area: 80 ha") == [
    "4: The area is already given as 60 ha. Keep one, and write the shares that were measured against the other as fractions.",
  ]
}

test "only an inheritance can leave out its share" {
  expect accepted("{title}; 1/1/1950; herança; Ana; Rui").deeds[0].amount.is_everything()
  expect refusals("{title}; 1/1/1950; sale; Ana; Rui").size == 1
}

test "every bad line is reported, with its number" {
  expect refusals("""
    {title}R-2; 30/02/1950; sale; Ana; Rui; 1/2
    R-3; 1/1/1950; sale; Ana; Rui, ana; 1/2
    r-3; 1/1/1950; sale; Ana; Rui; 1/2
    R-4; 1/1/1950; sale; Ana; Rui, RUI; 1/2
    Ana sold it
    T-2; 1/1/1950; title; ; Rui
    Area: large
    """)
    == [
      "2: “30/02/1950” isn't a date. Write the day first, as in 31/12/1950.",
      "3: Ana is both the giver and a receiver. Convey only the part that changes hands.",
      "4: r-3 is already on line 3. If it has two givers, write r-3a and r-3b.",
      "5: RUI is listed twice. Write the name once, with its portion in brackets.",
      "6: This line needs more cells, in the order {columns.order}.",
      "7: There can be only one title, and that's T-1.",
      "8: “large” isn't an area. Write it in hectares, as in 480 ha.",
    ]
}

test "the title comes first, and is for the whole property" {
  expect refusals("")[0].starts_with("1: Begin with who first held")
  expect refusals("\nR-2; 1/1/1950; sale; Ana; Rui; 1")[0]
    .starts_with("2: Begin with who first held")
  expect refusals("{title}R-2; 31/12/1899; sale; Ana; Rui; 1")
    == ["2: This deed is dated before the title, T-1."]
  expect refusals("T-1; 1/1/1900; title; ; Ana; 1/2")
    == ["1: A title has to be for the whole property."]
  expect refusals("T-1; 1/1/1900; title; Rui; Ana")[0].starts_with("1: A title has no giver.")
  expect refusals("T-1; 1/1/1900; title; —; Ana; 100%").is_empty()
}

test "no text makes the reader panic" (anything: Text, cell: Text, position: u8) {
  _ = read_record(anything)
  var row: List<Text> = ["R-2", "1/1/1950", "sale", "Ana", "Rui", "1/2"]
  row[position % 6] = cell
  _ = read_record("Area: 9 ha\n{title}{row.join(";")}")
  _ = read_record("Area: 9 ha\n{title}{row.join(",")},{anything}")
}

test "a deed isn't taken for a remark, or for part of the line before it" {
  deed = "1/1/1950; sale; Ana; Rui; 1/2"
  expect refusals(each("{title}#REF!; {deed}", "{title}# 2; {deed}"))
    == ["2: This is a deed, but its # makes it a remark. Take away the #, or the whole line."]

  expect refusals(
    each(
      "T-1; 1/1/1900; title; ; Ana; 1; Forest\rR-2; {deed}",
      "T-1; 1/1/1900; title; ; Ana; 1; Forest R-2; {deed}",
      "Place: Garça R-2; {deed}\n{title}",
    )
  ) == ["1: {run_on}"]
}

test "a deed or a charge that runs on is refused, whichever separators the two have" {
  first = "R-2;1/1/1940;sale;Ana;Rui;1/8;Paid".replace(";", each("\t", "; ", "|", ","))
  second =
    "R-3;1/1/1950;{each("sale", "mortgage")};Ana;Eva;1/4".replace(";", each("\t", "; ", "|", ","))
  expect refusals("{title}{first}{second}") == ["2: {run_on}"]
}

test "a deed that runs on is refused, even if its date or its kind can't be read" {
  second = each("1/1/50; sale", "1/1/1950; escritura", "1/1/50; escritura", "May 1950; sale")
  expect refusals("{title}R-2; 1/1/1940; sale; Ana; Rui; 1/8; PaidR-3; {second}; Ana; Eva; 1/4")
    == ["2: {run_on}"]
}

test "such a deed is refused if it has commas between quotes too" {
  second = `R-3,1/1/1950,escritura,Ana,"Eva, Ivo","12,0%"`
  expect refusals("{title}R-2; 1/1/1940; sale; Ana; Rui; 1/8; Paid{second}") == ["2: {run_on}"]
}

test "a deed with only one of a date, a kind and a share can't be told from a note" {
  note = each("R-3; 1/1/1950; escritura; Ana; Eva", "Av-3; May 1950; release; -; -; R-1")
  expect accepted("{title}R-2; 1/1/1940; sale; Ana; Rui; 1/8; {note}").deeds[0].entry.note == note
}

expect refusals("{title}# R-2; 1/1/50; sale; Ana; Rui; 1/8").is_empty()

test "a note that has a date among its separators is still a note" {
  (line, note) = each(
    ("R-2\t1/1/1940\tsale\tAna\tRui\t1/8\t", "Livro 2; 12/03/1940; fls 3"),
    ("R-2; 1/1/1940; sale; Ana; Rui; 1/8; ", "Livro 2; 12/03/1940; fls 3"),
    ("R-2; 1/1/1940; sale; Ana; Rui; 1/8; ", "Escritura, 12/03/1940, livro 2, fls 3, Recife"),
  )

  expect accepted("{title}{line}{note}").deeds.map(deed => (deed.amount, deed.entry.note))
    == [(:of_property(ratio(1, 8)), note)]
}

test "a cell of several lines is refused, so its later lines can't pass for headings" {
  text = "Area: 60 ha\n{title}R-2\t1/1/1950\tsale\tAna\tRui\t30 ha\t\"Livro 3\nÁrea: 30 ha\nLocal: Garça\""
  expect refusals(text) == [
    "3: A cell's quotes aren't closed. If it goes on to the next line, join the two.",
    "4: The area is already given as 60 ha. Keep one, and write the shares that were measured against the other as fractions.",
  ]
}

test "a note may have any of the other separators in it" {
  line = each(
    `R-2,1/2/1950,sale,Ana,Rui,1/2,"Livro 3; fl. 20"`,
    "R-2 | 1/2/1950 | sale | Ana | Rui | 1/2 | Livro 3; fl. 20",
    "R-2;\t1/2/1950;\tsale;\tAna;\tRui;\t1/2;\tLivro 3; fl. 20\t",
  )

  expect accepted("{title}{line}").deeds[0].entry.note == "Livro 3; fl. 20"
}

test "a cell's quotes aren't part of anyone's name" {
  line = each(
    `R-2; 1/2/1950; sale; Ana; "Rui, Eva"; 1/2`,
    `R-2;1/2/1950;sale;Ana;"Rui, Eva";1/2;Paid 3 "contos"`,
  )

  expect accepted("{title}{line}").names == ["Ana", "Rui", "Eva"]
}

test "a spreadsheet may put a heading in quotes" {
  record = accepted("\"Place: Garça, SP\",,,,,\n\"Area: 60,5 ha\",,,,,\n{title}")
  expect (record.place, record.hectares) == ("Garça, SP", ratio(121, 2))
}

test "a row with a bad date is still cut at its own separator" {
  line = each("R-2; 1950; gift; Ana; A, B, C, D, E, F, G; all", "R-2,1950,gift,Ana,Rui,all,a; b")
  expect refusals("{title}{line}")[0].starts_with("2: “1950” isn't a date.")
}

const comma_sale = "Area: 60 ha\nT-1,1/1/1930,title,,Ana\nR-2,1/1/1950,sale,Ana,Rui,"

test "between commas, a share with a decimal comma needs quotes" {
  share = each("1,5 ha", "1,5%", "0,5", "12,5%", "1.000,5 ha")
  expect refusals("{comma_sale}{share}") == [
    "3: “{share}” could be one share, or a share and a note. Put the share in quotes, as in \"1,5 ha\" or \"1\".",
  ]
}

test "a share is clear if it has quotes, isn't a whole number or has no digit straight after it" {
  (ending, share) = each(
    (`"1,5 ha"`, ratio(1, 40)),
    ("1,paid in cattle", ratio(1, 1)),
    (`"1",2nd book`, ratio(1, 1)),
    (`1,"2nd book"`, ratio(1, 1)),
    ("1, 2nd book", ratio(1, 1)),
    ("1/2,2nd book,3,4", ratio(1, 2)),
    ("0.125,2nd book", ratio(1, 8)),
  )

  expect accepted("{comma_sale}{ending}").deeds[0].amount == :of_property(share)
}

expect refusals("{title}R-2; 1/1/1950; sale; Ana; Rui; 1; Books 1,2,3,4,5,6,7").is_empty()

test "column names in another order are refused" {
  (names, misplaced) = each(
    ("record; date; kind; to; from; share", "to"),
    ("record; date; kind; from; to; note; share", "note"),
    ("Registro; Data; Ato; Adquirente; Transmitente; Parte", "Adquirente"),
    ("date; record; kind; from; to; share", "date"),
  )

  expect refusals("{names}\n{title}R-2; 1/1/1940; sale; Ana; Bia; 1/4") == [
    "1: “{misplaced}” is in another column's place. Put the columns in the order {columns.order}.",
  ]
}

test "other column names pass, even with a separator between their quotes" {
  names = each(
    "nº; data; ato; vendedor; comprador; parte",
    `record,date,kind,"seller, or giver",to,share`,
    `record; date; kind; from; to; "share`,
  )

  deeds = "{title}R-2; 1/1/1940; sale; Ana; Pará; 1/4"
  expect accepted("{names}\n{deeds}") == accepted(deeds)
}

test "each known name passes in its own column, and in no other" {
  known: List<Text> = [
    "RECORD Registro", "Date DATA", "kind Ato", "From dé Transmitente", "TO Pará adquirente",
    "share Parte", "Note nota",
  ]

  separator = each("; ", "\t", ",", "|")
  for own, names in known {
    for name in names.words() {
      for place in 0..8 {
        var row: List<Text> = ["nº", "data", "tipo", "vendedor", "comprador", "quota", "obs", "fl."]
        row[place] = name
        found = refusals("{row.join(separator)}\n{title}")

        // The note takes every cell from the seventh on.
        expect found.map(it => it.starts_with("1: “{name}” is in another"))
          == if min(place, 6) == own { [] } else { [true] }
      }
    }
  }
}

test "a line with no reference can't come twice" {
  sale = "; 1/1/1940; sale; Ana; Rui; 1/4"
  again = each(sale, "{sale}; ;", `,1/1/1940,sale,"Ana",Rui,1/4`)
  reason = "This is the same as line 2. If both deeds are real, give each a reference."
  expect refusals("{title}{sale}\n{again}\n{again}") == ["3: {reason}", "4: {reason}"]
}

test "deeds that are alike are both read, if a reference or any cell tells them apart" {
  sale = "; 1/1/1940; sale; Ana; Rui; 1/4"
  deeds = each("R-2{sale}\nR-3{sale}", "R-2{sale}\n{sale}", "{sale}\n{sale}; The second lot")
  expect accepted("{title}{deeds}").deeds.size == 2
}
