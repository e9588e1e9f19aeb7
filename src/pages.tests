fn report_of(identifiers: [Int]) -> Text {
  identifiers.map(id => "wait {id.hex(8).upper_ascii()} worst 0 waiting 0\n").join("")
}

test "a row that's added to a report changes only the pages near it" {
  (step, added) = (each(2, 31, 256, 10_000), each(0, 2500))
  var shelf = Shelf(), identifiers = List.filled_by(5000, i => 1 + i * step)
  earlier = shelf.share(report_of(identifiers))
  identifiers.insert(added, added * step)
  later = shelf.share(report_of(identifiers))
  expect join(later) == report_of(identifiers).bytes
  expect later.size > 40 and later.count(page => not earlier.has(page)) <= 4
}

test "one long row is cut into pages too" {
  report = "clash 00000001 ties 0 senders{" name".repeat(10_000)}\nok\n"
  var shelf = Shelf()
  pages = shelf.share(report)
  expect join(pages) == report.bytes and pages.all(page => page.value.size <= max_page_size)
}
