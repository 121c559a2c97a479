// Why an entry is still there once the report has been put together.
part of report

proof fn still_included(first: [u8], second: [u8]) {
  claim (first + second).contains(first) and (first + second).contains(second)
  claim every piece: Text {
    if first.contains(piece) or second.contains(piece) { (first + second).contains(piece) }
  }
}
