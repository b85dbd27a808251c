import system { FakeLog, FakeStdout }

test "the demo edits its text, and runs its jobs by urgency and then by age" {
  var stdout = FakeStdout.new()
  with Console = edit stdout, Log = FakeLog.new() { main() }
  expect stdout.out.utf8_lossy().lines() == [
    "The fox jumps over the lazy dog.",
    "Undo: The fox jumps over the dog.",
    "At 10: The fox [jumps over ]the lazy dog.",
    "Newest first: send reminders, restart the database, send invoices, rotate logs",
    "Highest priority before the emergency: 5",
    "Priority 9: restart the database",
    "Priority 5: send invoices",
    "Priority 5: send reminders",
    "Priority 0: rotate logs",
  ]
}

test "text can be inserted at any offset that's between characters" {
  document = Document.of(["ab", "", "cé", "f"], by_length)
  text_after = [0, 1, 2, 3, 4, 5, 6, 7].map(
    offset => inserted(document, offset, "_").map(edited => edited.to_list().join(""))
      else "refused"
  )
  expect text_after
    == ["_abcéf", "a_bcéf", "ab_céf", "abc_éf", "refused", "abcé_f", "abcéf_", "refused"]
}
