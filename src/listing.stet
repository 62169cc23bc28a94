// Cuts a long listing into replies of a bounded size.

const max_lines = 100

// A reply ends with the line that takes it past this size.
const max_bytes = 256 << 10

// Returns "OK n of total", and then a line for each of the n items that follow the first `skip`.
// Only those lines are worked out.
pub fn reply<T>(items: [T], skip: Size, to_line: fn(T) -> Text) -> Text {
  var body = "", count = 0
  for item in items[min(skip, items.size)..].first_items(max_lines) {
    if body.size > max_bytes { break }
    body.add("\n{to_line(item)}")
    count += 1
  }

  "OK {count} of {items.size}{body}"
}

expect reply([7, 8, 9], 1, n => "{n}") == "OK 2 of 3\n8\n9"
expect reply([7, 8, 9], 4, n => "{n}") == "OK 0 of 3"
expect reply(List.filled(101, 0), 0, _ => "x").starts_with("OK 100 of 101\n")
expect reply([7, 8, 9], 0, _ => "x".repeat(max_bytes)).starts_with("OK 1 of 3\n")
