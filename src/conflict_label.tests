test write {
  "T", none, 1       => "conflict T"
  "T", none, 2       => "conflict T 2"
  "T", some("pc"), 1 => "conflict T from pc"
  "T", some("pc"), 2 => "conflict T from pc 2"
}

expect possible_labels("a (1) (conflict today 2) (b).txt") == ["conflict today 2"]

expect possible_labels("a (conflict T from b (c)).txt")
  == ["conflict T from b (c", "conflict T from b (c)"]

expect possible_labels("a (1).txt").is_empty()

test without_labels {
  "a"                                 => "a"
  "a (conflict T) (conflict U 2)"     => "a"
  "a (conflict T from Mac (2) 2)"     => "a"
  "a (conflict from pc) (copy)"       => "a"
  "a (conflict T from (conflict U)"   => "a"
  "a (conflict T) (copy)"             => none
  "a (conflict T from pc).bak"        => none
  "a (conflict T (conflict U from b)" => none
}

test "a label is read back, whatever its computer is called" {
  computer: Text? = each(none, "pc", "pc.lan", "Mac (2)", ":-)", "(", "a) (conflict b.c", " from ")
  label = write("T", computer, each(1, 2))
  name = "a ({label})"
  expect possible_labels(name).has(label) and without_labels(name) == "a"
  expect possible_labels("{name}.txt").has(label) and without_labels("{name}.txt") is none
  expect not is_in_computer_name("{name}.txt", name.size)
  if name.find_last('.') is some(dot) { expect is_in_computer_name(name, dot) }
}
