// A Python traceback in single quotes, as a logged dictionary has it.
import ./log_helpers { last_messages, rows_of }

const saves = [
  `{'event': "can't save", 'exception': 'Traceback (most recent call last):\n  File "/srv/app/a.py", line 4, in save\n    rows["id"]\nKeyError: \'id\'', 'user': 7}`,
  "worker ready",
  `event='failed' exception='Traceback (most recent call last):\n  File "/srv/app/a.py", line 4, in save\n    rows["id"]\nKeyError: \'id\''`,
].join("\n")

test "a traceback in single quotes is read, and ends at its closing quote" {
  expect rows_of(saves) == ["2 likely KeyError at save"]
  expect last_messages(saves) == ["'id'", "'id'"]
}

test "one that stops before its error is named is unnamed and doubted" {
  expect rows_of(saves.cut_last_text(`\nKeyError`).0)
    == ["1 likely KeyError at save", "1 doubted Unnamed error at save"]
}
