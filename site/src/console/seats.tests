test "any hundred seats in a row hold exactly the reserved share" (
  first: u16,
  share: NewcomerShare,
) {
  var reserved = 0
  for offset in 0..100 {
    if is_reserved(first + offset, share) { reserved += 1 }
  }

  expect reserved == share
}
