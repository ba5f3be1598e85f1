fn rows(text: Str) -> List<Text> {
  sheet = read_sheet(text, "The file", ["page", "title"])
  sheet.lines.map(it => "{it.number}: {sheet.cell(it, "page")}|{sheet.cell(it, "title")}")
}

test "columns come in any order and any case, among others" {
  expect rows("note, Title ,,PAGE,\nx,Keys,y,/keys,z") == ["2: /keys|Keys"]
}

test "a file is read however a spreadsheet saved it" {
  (mark, between, end) = (each("", "\u{feff}"), each(",", ";", "\t"), each("\n", "\r\n", "\r"))
  text = "{mark}page{between}title{end}/a{between}\"A, \"\"b\"\"; c\"{end}/b{between}B{end}"
  expect rows(text) == ["2: /a|A, \"b\"; c", "3: /b|B"]
}

test "semicolons in every row don't outvote the header's commas" {
  expect rows("page,title\n/a,A;b;c\n/b,D;e;f\n/c,G;h;i,j").size == 3
  expect rows("page,title\n/a,A;b;c\n/b,D;e;f")[0] == "2: /a|A;b;c"
}

test "blank lines are left out, but they and the breaks in a cell count as lines" {
  expect rows("\npage,title\n\n,\n  \n/a,\"A\nB\"\n/b,B\n\n") == ["6: /a|A\nB", "8: /b|B"]
}

test "a file that isn't CSV, or lacks a column, is refused" {
  expect rows("page,title\n/a,\"A") fails Refusal {
    reason: "The file isn't readable CSV: on line 2, a quote isn't closed.",
  }

  expect rows("page,name\n/a,A") fails Refusal { reason: "The file has no “title” column." }
  expect rows("") fails Refusal { reason: "The file has no “page” column." }
}
