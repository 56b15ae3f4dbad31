// Runs the real main on bare ditto marks, and then on broken quoting.
import server/scenarios { CommandResult }
import ./command { checked, lines, refusal, run_on_file, run_tool }
import ./model_ditto { Typed }
import ./model_quoting { Broken }
import ./model_register { ditto_advice, ditto_remark }

fn ditto_line(first: Int, last: Int) -> Text { "line {first}: {ditto_remark(first, last)}" }

fn ditto_refusal(first: Int, last: Int) -> CommandResult {
  refusal(
    "line {first}: a suspected ditto mark (\") joins lines {first} to {last} "
      + "into the header. {ditto_advice}"
  )
}

test "ditto marks that hide an entry are reported" with scenarios {
  input = lines([
    `name,abode,death,burial`,
    `Ann,Leeds,1850-03-01,1850-03-04`,
    `Ben,",1850-03-10,1850-03-05`,
    `Cy,",1850-04-01,1850-04-03`,
  ])
  expect run_on_file("", input) == checked(input, [ditto_line(3, 4)], entries: 2)
}

test "ditto marks that hide an entry in the header stop the run" with scenarios {
  input = lines([`name,death,burial,"`, `Ben,1850-03-10,1850-03-05,"`, `Cy,1850,1851,age`])
  expect run_tool("", input) == ditto_refusal(1, 2)
}

test "joined lines come back as they were, and the entries around them are checked" with scenarios {
  before = "name,death,burial,cause\r\nAnn,1850-03-"
  joined = ",1850-03-04,fever\r\nBen,1850-03-xx,1850-03-15,\"\r\nCy,1850-04-05,1850-04-03,\"\r\n"
  padded = lines([
    `name,abode,death,burial`,
    `Ben," ,1850-03-01,1850-03-05`,
    `Di,York,1850-02-30,1850-03-01`,
    `Cy,",185x,1860`,
    `Eve,Hull,1851-06,1851-05-30`,
  ])
  expect run_tool("", "{before}xx{joined}Di,1850?~,1851,age\r\n")
    == checked("{before}XX{joined}Di,1850%,1851,age\r\n", [ditto_line(3, 4)], entries: 3)

  expect run_tool("", padded) == checked(
    padded,
    [ditto_line(2, 4), `line 5: conflict: burial "1851-05-30" is before death "1851-06"`],
    entries: 2,
  )
}

test "ditto marks in different columns are reported, and not the number of cells" with scenarios {
  input = lines([`name,abode,death,burial`, `Ben,",1850-03-10,1850-03-15`, `Cy,Leeds,1850-04-01,"`])
  expect run_tool("", input) == checked(input, [ditto_line(2, 3)], entries: 1)
}

test "wherever ditto marks join lines, I'm told where, and the register never passes" (typed: Typed)
    with scenarios {
  page = typed.page()
  ran = run_tool("", page.text)
  if page.joins is [(1, last), ..] {
    expect ran == ditto_refusal(1, last)
  } else {
    expect ran.stderr.lines().filter(line => line.contains("ditto")).join("\n")
      == page.joins.map(((first, last)) => ditto_line(first, last)).join("\n")
    expect ran.exit_code == 1 or page.joins.is_empty()
    expect ran.stdout == page.text
  }
}

test "a long remark, a leading comma and a quoted ditto are ordinary cells" with scenarios {
  remark = "name,death,burial,cause\nAnn,1850-03-xx,1850-03-04,\"fever,\nand ague\"\n"
  quoted = lines([
    `name,abode,death,burial`,
    `Ann,", near Leeds",1850-03-01,1850-03-04`,
    `Ben,"""",185x,1860`,
    `Cy,"""",1850-04-01,1850-04-03`,
  ])
  expect run_tool("", remark) == checked(remark.replace("x", "X"), [], entries: 1)
  expect run_tool("", quoted) == checked(quoted.replace("x", "X"), [])
}

// README.md gives this limit, so it has to change if the limit does.
test "a quote before anything else joins entries, and only their count shows it" with scenarios {
  (first, second) = each((`" Smith`, `John "`), (`"?`, `"`), (`"""`, `"""`), ("\"\u{a0}", `"`))
  input =
    lines(["name,death,burial", "{first},1850-03-10,1850-03-05", "{second},1850-04-01,1850-04-03"])
  expect run_tool("", input) == CommandResult {
    stdout: input,
    stderr: "1 entry: 0 burials before death, 0 other problems, 0 notes\n",
  }
}

test "a ditto mark that's left open is broken quoting, even after a pair" with scenarios {
  input = lines([`name,death,burial`, `",1850,1851`, `",1850,1851`, `",1850,1851`])
  expect run_tool("", input) == refusal("line 4: a quote isn't closed")
}

test "a ditto mark isn't blamed on the next quoted cell" with scenarios {
  before = lines([`name,abode,death,burial`, `Ben,",1850-03-10,1850-03-05`])
  sound = "Cy,York,1850-04-01,1850-04-03\n"
  quoted = lines([`Di,"Kirkgate, Leeds",1850-05-01,1850-05-03`])
  reason = "there's text after a cell's closing quote"
  expect run_on_file("", before + sound + quoted)
    == refusal("line 2: a quote joins this line to line 4, where {reason}")
  expect run_tool("", before + sound.repeat(5000) + quoted)
    == refusal("line 2: a quote joins this line to line 5003, where {reason}")
}

test "a sound cell of several lines isn't blamed for a later row's quotes" with scenarios {
  before = "name,abode,death,burial\nAnn,\"Mill\nLane\",1850-03-01,1850-03-04\n"
  joined = lines([
    "",
    `Ben,",1850-03-10,1850-03-05`,
    `Cy,York,1850-04-01,1850-04-03`,
    `Di,", near Leeds",1850-05-01,1850-05-03`,
  ])
  expect run_tool("", (before + joined).replace("\n", "\r\n"))
    == refusal("line 5: a quote joins this line to line 7, where an unquoted cell contains a quote")
  expect run_tool("", before + lines([`Ben,"Leeds" parish,1850-03-10,1850-03-15`]))
    == refusal("line 4: there's text after a cell's closing quote")
}

test "however the quoting is broken, I'm told where its row starts" (broken: Broken)
    with scenarios {
  (input, message) = broken.predict()
  expect run_tool("", input) == refusal(message)
}
