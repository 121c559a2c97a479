// Why an entry is still there once the report has been put together.
part of report

proof fn found_at(whole: [u8], piece: [u8], at: Int) {
  require appears_at(whole, piece, at)
  claim whole.contains(piece)
}

proof fn included_twice(whole: [u8], middle: [u8], piece: [u8]) {
  require whole.contains(middle), middle.contains(piece)
  claim whole.contains(piece)

  prove every outer in 0..whole.size + 1 {
    every inner in 0..middle.size + 1 {
      if appears_at(whole, middle, outer) and appears_at(middle, piece, inner) {
        whole.contains(piece)
      }
    }
  } by {
    found_at(whole, piece, outer + inner)
  }
}

proof fn still_included(first: [u8], second: [u8]) {
  claim (first + second).contains(first) and (first + second).contains(second)
  claim every piece: Text {
    if first.contains(piece) or second.contains(piece) { (first + second).contains(piece) }
  }

  found_at(first + second, first, 0)
  found_at(first + second, second, first.size)
  prove every piece: Text {
    if first.contains(piece) { (first + second).contains(piece) }
  } by {
    included_twice(first + second, first, piece)
  }

  prove every piece: Text {
    if second.contains(piece) { (first + second).contains(piece) }
  } by {
    included_twice(first + second, second, piece)
  }
}

proof fn join_includes_each(pieces: [Text], separator: Str) {
  claim every piece in pieces { pieces.join(separator).contains(piece) }
  decreases pieces.size

  if pieces.size == 1 { found_at(pieces[0], pieces[0], 0) }
  if pieces.size > 1 {
    spec front = pieces[..pieces.size - 1]
    join_includes_each(front, separator)
    still_included(front.join(separator), separator)
    still_included(front.join(separator) + separator, pieces[pieces.size - 1])
  }
}
