fn log_in(bytes: [u8]) -> ExperimentLog { ExperimentLog.read(Protocol.built_in(), bytes) }

test "the picture and the answer are read, and every cell is kept as it was written" {
  log = log_in("\u{feff}answer,word,picture\r\n32,\"red,\r\n\"\"bold\"\"\", 02\r\n\r\n ,=é ,34")
  expect log.columns == ["answer", "word", "picture"] and log.has_answers
  expect log.rows == [
    Row { picture: 2, answer: 32, cells: ["32", "red,\r\n\"bold\"", " 02"] },
    Row { picture: 34, answer: none, cells: [" ", "=é ", "34"] },
  ]
}

test "a log needs no answers and no rows, and its other columns may have any names" {
  columns: List<Text> = ["x", "", "picture", "x", "", "Answer"]
  expect log_in(columns.join(",")) == ExperimentLog { columns, has_answers: false, rows: [] }
}

table Mistake   | text: Str                      | line: Int | message: Str {
  empty         | ""                             | 1         | "there's no header"
  no_picture    | "\nword,answer\na,32"          | 2         | "there's no picture column"
  two_pictures  | "picture,picture"              | 1         | "there's more than one picture column"
  two_answers   | "answer,picture,answer"        | 1         | "there's more than one answer column"
  short_row     | "picture,answer\n2,32\n2"      | 3         | "expected 2 cells, as in the header"
  long_row      | "picture\n2,32"                | 2         | "expected 1 cell, as in the header"
  open_quote    | "picture,x\n2,a\n2,\"b"        | 3         | "a quote isn't closed"
  blank_picture | "picture,x\n,a"                | 2         | "expected a picture's code, but got ''"
  unknown_code  | "picture,x\n2,\"a\nb\"\n\n3,c" | 5         | "expected a picture's code, but got '3'"
  large_code    | "picture\n258"                 | 2         | "expected a picture's code, but got '258'"
  button_shown  | "picture\n32"                  | 2         | "expected a picture's code, but got '32'"
  picture_press | "picture,answer\n2,4"          | 2         | "expected a button's code, but got '4'"
  word_answer   | "picture,answer\n2,left"       | 2         | "expected a button's code, but got 'left'"
}

test "a mistake is refused, with its line" {
  mistake = each(Mistake.all)
  expect log_in(mistake.text) fails BadLog { line: mistake.line, message: mistake.message }
}

test "a byte that isn't UTF-8 is refused, with its line" {
  expect log_in(concat(["picture,word\n2,red\n4,gr", [0xfc], "n\n6,blue\n"])) fails BadLog {
    line: 3,
    message: "it isn't UTF-8",
  }
}

test "a log may have 5,000 rows, and no more" {
  expect log_in("picture\n" + "2\n".repeat(5000)).rows.size == 5000
  expect log_in("picture\n" + "2\n".repeat(5001)) fails BadLog {
    line: 5002,
    message: "there are more than 5,000 rows",
  }
}
