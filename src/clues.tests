fn reworded(typed: Str) -> Text? { (try parse(words.split(typed))).in_third_person() }

test reworded {
  "Has  Teeth."         => "has teeth"
  "have an eye"         => "has an eye"
  "doesn't have an eye" => "has no eye"
  "does not have teeth" => "has no teeth"
  "can't eat"           => "cannot eat"
  "can not eat"         => "cannot eat"
  "are sharp"           => "is sharp"
  "isn't a tool"        => "is not a tool"
  "eats"                => none
  "has"                 => none
  "has no"              => none
  "has a"               => none
  "has a no tail"       => none
  "has a the tail"      => none
  "cannot not eat"      => none
  "is \u{1b}[31mred"    => none
}

fn clue_in(typed: Str) -> Clue { (parse(words.split(typed)) else panic("not a clue")).clue }

test "a clue and its denial are about the same trait" {
  (yes, no) = each(
    ("has a tail", "has no tail"),
    ("has tail", "does not have a tail"),
    ("can eat", "cannot eat"),
    ("is a tool", "is not a tool"),
  )
  expect clue_in(yes).holds
  expect clue_in(no) == Clue { about: clue_in(yes).about, holds: false }
}

expect clue_in("is an orange") != clue_in("is orange")

table Word | typed: Str {
  has      | "has"
  can      | "can"
  be       | "is"
  cannot   | "cannot"
  lacks    | "doesn't have"
  no       | "no"
  negation | "not"
  article  | "a"
  tail     | "tail"
}

test "a clue that's printed reads back as the same clue" {
  typed = [each(Word.all), each(Word.all), each(Word.all)].map(word => word.typed).join(" ")
  worded = parse(words.split("{typed} fin")) else return
  expect clue_in(worded.in_third_person()) == worded.clue
}

fn recited(typed: Str) -> Text {
  recite(typed.split(',').map(part => parse(words.split(part)) else panic("not a clue")))
}

test recited {
  "is red"                     => "I am red. What am I?"
  "has no legs, is not alive"  => "I have no legs and I am not alive. What am I?"
  "cannot eat, has teeth"      => "I have teeth, but I cannot eat. What am I?"
  "has a bed, can run, is wet" => "I have a bed, I can run and I am wet. What am I?"
}
