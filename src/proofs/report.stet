// Why an entry is still there once the report has been put together.
part of report

proof fn included_twice(whole: [u8], middle: [u8], piece: [u8]) {
  require whole.contains(middle), middle.contains(piece)
  claim whole.contains(piece)
}

proof fn still_included(first: [u8], second: [u8]) {
  claim (first + second).contains(first) and (first + second).contains(second)
  claim every piece: Text {
    if first.contains(piece) or second.contains(piece) { (first + second).contains(piece) }
  }
}

proof fn join_includes_each(pieces: [Text], separator: Str) {
  claim every piece in pieces { pieces.join(separator).contains(piece) }
  decreases pieces.size

  if pieces.size > 1 {
    spec front = pieces[..pieces.size - 1]
    join_includes_each(front, separator)
    still_included(front.join(separator) + separator, pieces[pieces.size - 1])
  }
}
