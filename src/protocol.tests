fn outcome(line: Str) -> (Request?, Refusal?) {
  (some(parse(line)), none) catch refusal { (none, some(refusal)) }
}

test "every command reads a curly apostrophe as a plain one, which is one character" {
  verb = each(help.lines().map(line => line.trim().cut(' ').0.trim_suffix(",")))
  name = each("cat's eye", "'tis", "cats'", "'".repeat(40), "'".repeat(41))
  fact = each("", "can't fly", "isn't a cat's", "doesn't have any legs", "has {"'".repeat(40)}")
  plain = "{verb} {name} {fact}"
  expect outcome(plain.replace("'", "’")) == outcome(plain)
}

expect parse("add {"’".repeat(40)}") == :command(:add("'".repeat(40)))

test "no other mark is taken for an apostrophe" {
  expect parse("add cat{each("‘", "`", "´", "ʼ", "”", "é")}s eye") fails :bad_object
}
