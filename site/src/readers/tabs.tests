// Entries whose parts have tabs between them, as AWS Lambda's do.
import ../helpers { nearest_in, only_trace }

const id = "c6af9ac6-7b61-11e6-9a41-93e812345678"

const frames = """
  \n    at go (/srv/app/a.js:1:2)
      at process.processTicksAndRejections (node:internal/process/task_queues:95:5)
  """

test "Lambda's error has its name" {
  found = only_trace("2027-01-08T03:12:40.120Z\t{id}\tERROR\tTypeError: bad{frames}")
  expect found.errors[0].headline() == "TypeError: bad" and found.verdict() == :likely
  expect nearest_in(found) == "go: Frame 1 of TypeError."
}
