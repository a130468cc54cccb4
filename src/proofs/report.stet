// Why a warning that follows a line break starts a line of the report.
part of report

proof fn starts_a_warning(text: [u8], at: Int) {
  require 0 < at <= text.size, text[at - 1] == '\n', text[at..].starts_with("CUT SHORT ")
  claim text.contains("\nCUT SHORT ")

  prove appears_at(text, "\nCUT SHORT ", at - 1)
}
