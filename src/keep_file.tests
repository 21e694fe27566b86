fn names_in(line: [u8]) -> List<Text> { (parse_line(line) else panic("it's not blank")).names }

test "a blank line or a note is skipped" {
  expect parse_line(each("", " \t", "\r", "# gap a b", "  # \"")) is none
}

test "a gap line has any number of names, and is for the whole map unless it has a box" {
  expect parse_line("gap a b c\r")
    == WrittenKeep { kind: :gap, names: ["a", "b", "c"], box: whole_map }
  expect parse_line(" inside\ta  b # camp")
    == WrittenKeep { kind: :inside, names: ["a", "b"], box: whole_map }
}

test "a box is given by either pair of opposite corners, in either order" {
  corners = each("-1 2 3 4", "3 4 -1 2", "-1 4 3 2", "+3 2 -1 4# lake")
  expect parse_line("gap a b in {corners}")?.box == Bounds { left: -1, bottom: 2, right: 3, top: 4 }
}

test "quotes let a name have a blank or a #, or be `in`" {
  expect names_in(`gap "camp 2" "#3" "in" "a"# note`) == ["camp 2", "#3", "in", "a"]
  expect names_in("gap gap inside a#b") == ["gap", "inside", "a"]
}

test "a note needn't be UTF-8, but a name does" {
  expect names_in(concat(["gap é b # ", [u8(0xe9)]])) == ["é", "b"]
  expect parse_line(concat(["gap a ", [u8(0xe9)]])) fails :not_utf8
}

test "any other line is refused" {
  expect parse_line(each("gaps a b", "a b", "in 1 2 3 4", `"gap" a b`)) fails :unknown_line
}

test "a line with the wrong number of names is refused" {
  expect parse_line("gap {each("", "a", "a # b", "a in 1 2 3 4")}") fails :bad_gap
  expect parse_line("inside {each("a", "a b c", "a in", "a b in 1 2 3 4")}") fails :bad_inside
}

test "a box that isn't four whole numbers is refused" {
  numbers = each("", "1 2 3", "1 2 3 4 5", "1 2 3 4.5", "1 2 3 4 c", `1 2 3 "4"`)
  expect parse_line("gap a b in {numbers}") fails :bad_box
}

expect parse_line(`gap a "b # c`) fails :bad_quotes
expect parse_line(`gap "a"b c`) fails :bad_quotes
expect parse_line("# rivers\rgap a b") fails :stray_return

test "no line makes it panic" (start: Bool, line: List<u8>) {
  _ = parse_line(concat([if start { "gap a " } else { "" }, line])) catch _ { none }
}
