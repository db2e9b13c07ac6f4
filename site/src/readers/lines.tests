test "lines keep their numbers and their indentation" {
  expect split("a\r\n\r\n\t  b \n")
    == [Line { number: 1, indent: 0, text: "a" }, Line { number: 3, indent: 6, text: "b" }]
}

expect Line.of(1, "\t...").marks_cut()
expect Line.of(1, "at com.ac...[TRUNCATED]").marks_cut()
expect not Line.of(1, "SQLException: Data truncated for column 'name'").marks_cut()

expect Line.of(1, "\t... 12 more").count_between("... ", " more") == 12
expect Line.of(1, "... -1 more").count_between("... ", " more") is none
expect Line.of(1, "... 99999999999999999999 more").count_between("... ", " more") is none
