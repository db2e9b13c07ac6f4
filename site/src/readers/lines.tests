expect Line.of(1, "\t...").marks_cut()
expect Line.of(1, "at com.ac...[TRUNCATED]").marks_cut()
expect not Line.of(1, "SQLException: Data truncated for column 'name'").marks_cut()
expect cut_phrases.all(phrase => Line.of(1, "a {phrase} b").marks_cut())

expect Line.of(1, "\t... 12 more").count_between("... ", " more") == 12
expect Line.of(1, "... -1 more").count_between("... ", " more") is none
expect Line.of(1, "... 99999999999999999999 more").count_between("... ", " more") is none
