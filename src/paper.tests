test "paper is named in capitals or not, or measured" {
  (text, size) = each(
    ("A4", "297x210"),
    ("a3", "420x297"),
    ("A2", "594x420"),
    ("a1", "841x594"),
    ("letter", "279x216"),
    ("LETTER", "279x216"),
    ("100x1200", "100x1200"),
    ("1200X100", "1200x100"),
  )

  expect Paper.read(text).map(paper => "{paper}") == size
}

expect Paper.read(
  each(
    "",
    "A5",
    "A0",
    "420",
    "420x",
    "x297",
    "99x297",
    "420x99",
    "1201x297",
    "420x1201",
    "420.5x297",
    "+420x297",
    "420x-297",
    "420 x 297",
    "420x297x2",
    "420x297mm",
    "99999999999999999999x297",
  )
) is none

expect Sheets.read("4x1") == Sheets { columns: 4, rows: 1 }
expect Sheets.read(each("", "2", "0x1", "1x0", "5x1", "1x5", "2x2x2", "-1x1", "axb")) is none

fn percent_for(page_width: Side, paper: Str, sheets: Str) -> Int {
  (some(size), some(grid)) = (Paper.read(paper), Sheets.read(sheets)) else panic("valid options")
  Layout.fitted(page_width, size, grid).percent
}

test percent_for {
  594, "A3", "1x1"       => 65
  760, "A3", "1x1"       => 52
  594, "A2", "1x1"       => 95
  594, "297x420", "2x1"  => 93
  760, "210x297", "2x1"  => 50
  594, "letter", "4x4"   => 150
  594, "1200x230", "1x1" => 50
}

expect percent_for(760, "209x297", "2x1") fails TooSmall { percent: 49 }
expect percent_for(594, "1200x229", "1x1") fails TooSmall { percent: 49 }
expect percent_for(594, "A4", "1x1") fails TooSmall { percent: 45 }
