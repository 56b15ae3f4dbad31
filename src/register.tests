const no_options = Options { leeway: none, x_rule: :level_1, within: none }

fn normalized(text: Str) -> Text { check(text, no_options).normalized }

fn remark_lines(text: Str) -> List<Int> {
  check(text, no_options).remarks.map(remark => remark.line)
}

test "the columns are found by name, in any order and any case" {
  checked = check("Burial,name, DEATH \n185x,x?~,1860 \n", no_options)
  expect checked.normalized == "Burial,name, DEATH \n185X,x?~,1860\n"
  expect checked.remarks is [Remark { line: 2, topic: :dates(_, :burial_before_death) }]
}

test "all but the valid dates comes back byte for byte" {
  before =
    "\u{feff}death,name,burial\r\n\r\n1850-13-xx ,\"Bell, \"\"Zoë\"\"\nof Ely\",\"1850\"\r\n,,\r\n"
  expect normalized(before + "185x,=A1,\"1860 ?\"") == before + "185X,=A1,\"1860?\""
}

test "a remark has the line on which its entry starts" {
  expect remark_lines("name,death,burial\n\n\"a\nb\",1851,1850\nc,1850,1850\nd,x,y\n") == [3, 6, 6]
}

test "empty rows aren't entries" {
  checked = check("death,burial\n\n,\n  \n1850,1850\n", no_options)
  expect checked.entry_count == 1 and checked.remarks == []
  expect check("death,burial", no_options).entry_count == 0
}

test "blank rows above the header are kept, as a spreadsheet writes them" {
  checked = check(",,\nname,death,burial\nBell,185x,1849\n", no_options)
  expect checked.normalized == ",,\nname,death,burial\nBell,185X,1849\n"
  expect checked.entry_count == 1
  expect checked.remarks is [Remark { line: 3, topic: :dates(_, :burial_before_death) }]
}

test "a row with too many or too few cells is left alone, and the rest are checked" {
  checked = check("name,death,burial\nBell, Ann,185x,1849\n185x\nCole,185x,1860\n", no_options)
  expect checked.normalized == "name,death,burial\nBell, Ann,185x,1849\n185x\nCole,185X,1860\n"
  expect checked.remarks
    == [Remark { line: 2, topic: :cell_count(4, 3) }, Remark { line: 3, topic: :cell_count(1, 3) }]
}

test is_suspected_ditto {
  ",1850\nCy,"       => true
  " \t ,1850\r\nCy," => true
  "\n"               => true
  "\t\r\nCy,"        => true
  ""                 => false
  " , near Leeds"    => false
  "fever,\nand ague" => false
  ",a\rb"            => false
  "\r,\n"            => false
  "\u{a0},\n"        => false
}

test "a row of blank cells is just kept, even if one of them begins with a line break" {
  blank_row = "\"\n\",\n"
  text = "{blank_row}death,burial\n{blank_row}"
  expect check(text, no_options) == Checked { normalized: text, entry_count: 0, remarks: [] }
  expect check(blank_row, no_options) fails :missing_column(:death)
}

test "a suspected ditto in the header is reported before a missing or repeated column" {
  others = each("death,burial", "death", "death,burial,death")
  expect check("\u{feff},,\n\n\",x\n\n\",{others}\n", no_options) fails :ditto_in_header(3, 5)
}

test "a file that can't be read as a register is refused" {
  expect check(each("", "name,burial\n", "1850,1850\n"), no_options) fails :missing_column(:death)
  expect check("death,buried\n", no_options) fails :missing_column(:burial)
  expect check("death,burial,Death\n", no_options) fails :repeated_column(:death)
  expect check("death,burial\n1850,\"1850\n", no_options) fails :not_csv(2, csv.ParseError {
    line: 2,
    kind: :unclosed_quote,
  })

  expect check(
    concat(["death,burial,name\n,,a\n,,Zo", [u8(0xeb)], "\n"]),
    no_options,
  ) fails :not_utf8(3)
}

test "a damaged register is refused, or normalizes to something that stays the same" (
  damage: List<(u8, u8)>,
) {
  var contents =
    copy "n,death,burial\r\n\"a,\nb\",185x ?~,\"1850-03-04 /..\"\n\nc,-0044-21,\n".bytes
  for (at, byte) in damage { contents[Int(at) % contents.size] = byte }
  once = check(contents, no_options) catch _ { return }
  twice = check(once.normalized, no_options)
  expect twice.normalized == once.normalized
  expect twice.remarks.map(remark => remark.topic) == once.remarks.map(remark => remark.topic)
}
