import ./strays

test "a late save from another tab doesn't pass a win to the next stray with that name" {
  (first, namesake) = (strays.level(1), strays.level(36))
  expect first.name == namesake.name and first.call != namesake.call
  var progress = Progress()
  progress.replace_stray(1)
  progress.hear(first, first.call)
  for number in 2..36 { progress.replace_stray(u32(number)) }
  expect progress.stray_number == 36 and not progress.is_won(namesake.name)
}

test "no stray has a real dinosaur's name, which would keep its work for ever" {
  expect not is_real(strays.level(u32(each(0..35))).name)
}
