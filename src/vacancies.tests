// Returns how many names of that size take the room.
fn fill_with(edit vacancies: Vacancies, size: Size) -> Int {
  var count = 0
  while vacancies.fits("n".repeat(size)) {
    vacancies.fill("n".repeat(size))
    count += 1
  }

  count
}

fn after_removing(count: Int, size: Size) -> Vacancies {
  var vacancies = Vacancies.new()
  for _ in 0..count { vacancies.add("n".repeat(size)) }
  vacancies
}

test "new names get no more places than were left, and no more bytes" {
  (size, count) = each((1, 10), (20, 10), (21, 9), (200, 1), (201, 0))
  var vacancies = after_removing(10, size: 20)
  expect fill_with(edit vacancies, size) == count
}

test "what short names leave of long ones' room isn't kept for later" {
  var vacancies = after_removing(10, size: 1000)
  expect fill_with(edit vacancies, size: 5) == 10
  vacancies.add("short")
  expect vacancies.fits("other") and not vacancies.fits("longer")
}
