import ../finding { find_traces }

// Returns each trace's deepest error, with a "?" if it's doubted for a group.
fn causes_in(text: Str) -> List<Text> {
  find_traces(text).map(found => {
    is_grouped =
      found.verdict() is :doubtful(doubts) and doubts.count(doubt => doubt == :grouped) == 1
    expect is_grouped or found.verdict() == :likely
    "{found.errors[found.deepest()].title()}{if is_grouped { "?" } else { "" }}"
  })
}

const task_group = """
    + Exception Group Traceback (most recent call last):
    |   File "/srv/app/a.py", line 7, in main
    | ExceptionGroup: unhandled errors in a TaskGroup (2 sub-exceptions)
    +-+---------------- 1 ----------------
      | Traceback (most recent call last):
      |   File "/srv/app/a.py", line 2, in one
      | ValueError: bad
      +---------------- 2 ----------------
      | Traceback (most recent call last):
      |   File "/srv/app/a.py", line 4, in two
      | KeyError: 'id'
      +------------------------------------
  Traceback (most recent call last):
    File "/srv/app/b.py", line 3, in later
  OSError: disk full
  """

test "each member of Python's group is doubted, and the trace after it isn't" {
  expect causes_in(task_group) == ["ExceptionGroup?", "ValueError?", "KeyError?", "OSError"]
}
