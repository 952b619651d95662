const columns: [(Str, Align)] = [("id", :left), ("ms", :right), ("name", :left)]

test "rows that are too wide to line up keep their places, and don't widen the others" {
  wide = "x".repeat(201)
  rows: List<List<Text>> = [
    [wide, "1", "a"],
    ["one", "22", wide],
    [wide, "333", "c"],
    ["2", wide, "d"],
    ["3", "5", "e"],
    [wide, "6", "f"],
  ]
  expect table_of(columns, rows) == """
      id   ms  name
      {wide}  1  a
      one  22  {wide}
      {wide}  333  c
      2  {wide}  d
      3     5  e
      {wide}  6  f

    """
}

test "a cell of 200 bytes is lined up" {
  widest = "x".repeat(200)
  expect table_of(columns, [[widest, "1", "a"]])
    == "  {"id".pad_end(200)}  ms  name\n  {widest}   1  a\n"
}

test "every cell is made safe, whether or not its row is lined up" {
  id = each("x", "x".repeat(201))
  expect table_of(columns, [["\u{1b}{id}", "\t\u{200e}1", "a\n\u{202e}b"]])
    .ends_with("\n  \u{fffd}{id}  \u{fffd}1  a\u{fffd}\u{fffd}b\n")
}
