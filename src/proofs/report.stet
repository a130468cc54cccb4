// Why a line stays in the report as more text is added.
part of report

proof fn joining_keeps(first: [u8], second: [u8], piece: [u8]) {
  claim if first.contains(piece) or second.contains(piece) { (first + second).contains(piece) }
}

proof fn starts_a_warning(text: [u8], at: Int) {
  require 0 < at <= text.size, text[at - 1] == '\n', text[at..].starts_with("CUT SHORT ")
  claim text.contains("\nCUT SHORT ")

  prove appears_at(text, "\nCUT SHORT ", at - 1)
}
