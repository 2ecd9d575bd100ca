fn outline(file: Str) -> List<Text> {
  split(file).map(entry => {
    words = entry.words.map(word => word.utf8_lossy()).join("|")
    "{entry.line}{if entry.is_indented { ">" } else { ":" }}{words}"
  })
}

test "comments, blank lines and line endings are dropped" {
  expect outline("\u{feff}a A 1 ; note \"(\r\n\r\n ; more\n\tA\t2") == ["1:a|A|1", "4>A|2"]
}

test "parentheses join lines" {
  expect outline("a TXT (x ; one\n  y\nz)\nb") == ["1:a|TXT|x|y|z", "4:b"]
}

test "quotes and escapes protect what's in them" {
  expect outline(`"a; (b)" "" c\ d "e\"f" alpn="h2"`) == [`1:a; (b)||c\ d|e\"f|alpn=h2`]
}

test "what's unbalanced is refused, with its line" {
  expect split(each("a\nb (\nc", "a\nb )", "a\nb \"c\nd\"", "a\nb\\")) fails InvalidLine {
    line: 2,
    ..,
  }
}
