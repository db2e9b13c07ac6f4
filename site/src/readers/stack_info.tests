// The string in which Python's stack_info says where an entry was written.
import ../finding { find_traces }
import ./log_helpers { summary_of }

const entry = `{"time": "2027-01-08T03:00:01Z", "exc_info": "Traceback (most recent call last):\n  File \"/srv/app/job.py\", line 12, in run\nKeyError: 'id'", "stack_info": "Stack (most recent call last):\n  File \"/srv/app/job.py\", line 18, in <module>"}`

test "an entry with stack_info has one trace" {
  log = "{entry}\n{entry.replace("03:00:01", "03:00:12")}"
  expect summary_of(log) == """
    2 traces, 1 failure

    2 traces · 2027-01-08 03:00:01 to 2027-01-08 03:00:12
    Likely original cause: KeyError: 'id'
    Our nearest frame: run /srv/app/job.py:12
    """
  expect find_traces(log).all(one => one.stacks[0].size == 1)
}
