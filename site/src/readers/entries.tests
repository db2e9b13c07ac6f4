// A heading or a mention above one of the log's entries, and the stack below that.
import ../finding { find_sightings }
import ./log_helpers { last_messages, rows_of }

const ticks = "at process.processTicksAndRejections (node:internal/process/task_queues:105:5)"

test "an earlier line of the log doesn't take an error's name" {
  log = """
    Error: cache is cold
    2027-01-08 03:11:00 GET /cart 200
    2027-01-08 03:12:44 request failed: TypeError: cart is null
        at total (/srv/app/cart.js:8:5)
        {ticks}
    2027-01-08 03:13:00 retrying after TimeoutError: no reply
    2027-01-08 03:14:00 GET /cart 200
    AccessDenied: Access Denied
        at upload (/srv/app/s3.js:8:5)
        {ticks}
    Error: job failed, last lines:
    2027-01-08 03:15:00 step 1
        at job (/srv/app/job.js:2:1)
        {ticks}
    """
  expect rows_of(log)
    == ["1 likely TypeError at total", "1 likely AccessDenied at upload", "1 likely Error at job"]
  expect last_messages(log)
    == ["cart is null", "Access Denied", "job failed, last lines:\n2027-01-08 03:15:00 step 1"]
  expect find_sightings(log).map(one => one.time?.text() else "none")
    == ["2027-01-08 03:12:44", "2027-01-08 03:14:00", "none"]
}
