import ../finding { find_traces }
import ../log_helpers { behind }

// Returns each trace's deepest error, with a "?" if it's doubted for a group.
fn causes_in(text: Str) -> List<Text> {
  find_traces(text).map(found => {
    is_grouped =
      found.verdict() is :doubtful(doubts) and doubts.count(doubt => doubt == :grouped) == 1
    expect is_grouped or found.verdict() == :likely
    "{found.errors[found.deepest()].title()}{if is_grouped { "?" } else { "" }}"
  })
}

const task_group = """
    + Exception Group Traceback (most recent call last):
    |   File "/srv/app/a.py", line 7, in main
    | ExceptionGroup: unhandled errors in a TaskGroup (2 sub-exceptions)
    +-+---------------- 1 ----------------
      | Traceback (most recent call last):
      |   File "/srv/app/a.py", line 2, in one
      | ValueError: bad
      +---------------- 2 ----------------
      | Traceback (most recent call last):
      |   File "/srv/app/a.py", line 4, in two
      | KeyError: 'id'
      +------------------------------------
  Traceback (most recent call last):
    File "/srv/app/b.py", line 3, in later
  OSError: disk full
  """

test "each member of Python's group is doubted, and the trace after it isn't" {
  expect causes_in(task_group) == ["ExceptionGroup?", "ValueError?", "KeyError?", "OSError"]
}

type Member = plain | caused | group(List<Member>)

const traceback = "Traceback (most recent call last):\n  File \"a.py\", line 1, in f\n"
const link = "\n\nThe above exception was the direct cause of the following exception:\n\n"
const node_stack = "\n    at node:main:1:1"
const dotnet_end = "\n   --- End of inner exception stack trace ---\n   at A.G()"

// The groups that these print have no stacks, so only their members are traces.
fn in_python(member: Member) -> Text {
  match member {
    :plain => behind("| ", "{traceback}PlainError: x")
    :caused => behind("| ", "{traceback}LowError: x{link}{traceback}TopError: y")
    :group(members) => {
      var text = "| ExceptionGroup: many"
      for at, inner in members {
        text.add("\n{if at == 0 { "+-" } else { "  " }}+---------------- {at + 1} ----------------")
        text.add("\n{behind("  ", in_python(inner))}")
      }

      "{text}\n  +------------------------------------"
    }
  }
}

fn in_node(member: Member) -> Text {
  match member {
    :plain => "PlainError: x{node_stack}"
    :caused =>
      "TopError: y{node_stack} \{\n  ids: [\n    1\n  ],\n  [cause]: LowError: x{node_stack}\n}"
    :group(members) => {
      list = behind("    ", members.map(in_node).join(",\n"))
      "[AggregateError: many] \{\n  [errors]: [\n{list}\n  ]\n}"
    }
  }
}

fn doubted_causes(member: Member) -> List<Text> {
  match member {
    :plain => ["PlainError?"]
    :caused => ["LowError?"]
    :group(members) => members.flat_map(doubted_causes)
  }
}

test "in any tree of groups every member is doubted, and no trace around it" (
  members: List<Member>,
) {
  group = Member.group(members)
  (text, other) = each(
    (in_python(group), in_python(:plain).replace("| ", "")),
    (in_node(group), in_node(:plain)),
    (in_node(group).replace("  ", ""), in_node(:plain)),
  )
  found = causes_in("{other}\n{text}\n{other}")
  expect found.join(" ")
    == "PlainError {doubted_causes(group).map(cause => "{cause} ").join("")}PlainError"
}

test "every member that .NET prints after its group is doubted" (are_caused: List<Bool>) {
  var text = "System.AggregateException: many\n ---> A.FirstError: x\n   at A.F(){dotnet_end}"
  for at, is_caused in are_caused {
    rest = if is_caused {
      "\n ---> A.LowError: y\n   at A.F(){dotnet_end}"
    } else {
      "\n   at A.F()"
    }

    text.add("\n ---> (Inner Exception #{at + 1}) A.NextError: x{rest}<---\n")
  }

  found = find_traces("{text}\nA.OtherError: z\n   at A.Main()").map(one => one.verdict())
  expect found.size == are_caused.size + 2 and found.last() == some(:likely)
  expect found[..found.size - 1].all(
    verdict => verdict is :doubtful(doubts) and doubts.has(:grouped)
  )
}

test "a group that's cut short doesn't doubt the next trace" {
  text = each(in_python(:group([:plain, :plain])), in_node(:group([:plain, :plain])))
  found = find_traces("{text.lines()[..5].join("\n")}\n{traceback}OSError")
  expect found.map(one => one.verdict()) == [:doubtful([:grouped]), :likely]
}

test "a member is doubted when the paste begins at it, or an error follows on from it" {
  expect causes_in(task_group.lines()[8..].join("\n")) == ["KeyError?", "OSError"]
  bare = "| KeyError: x\n+------------------------------------"
  expect causes_in("{bare}{link}{traceback}OSError") == ["KeyError?"]
}

test "neither a bar down the side nor a table makes a group" {
  border = "+--------------------+"
  expect causes_in(in_python(:plain) + each("", "\n{border}\n| name |\n{border}")) == ["PlainError"]
}
