// What a logger prints after a Node error, on its last line.
import ../finding { find_traces }
import ./log_helpers { rows_of }

const requests = """
  request failed Error: ENOENT: no such file
      at load (/srv/app/config.js:3:9)
      at process.processTicksAndRejections (node:internal/process/task_queues:105:5) \{
    code: 'ENOENT'
  } \{ user: 7 }
  request failed TypeError: cart is null
      at total (/srv/app/cart.js:8:5)
      at process.processTicksAndRejections (node:internal/process/task_queues:105:5) \{ user: 8 }
  request failed TypeError: cart is null
      at total (/srv/app/cart.js:8:5)
      at process.processTicksAndRejections (node:internal/process/task_queues:105:5) retrying
  """

test "words after an error's brace or its last frame don't hide the failures below" {
  log = requests.replace(`} { user: 7 }`, each(`} { user: 7 }`, "} retrying", "} \{\n  user: 7\n}"))
  expect rows_of(log) == ["2 likely TypeError at total", "1 likely Error at load"]
  expect find_traces(log).all(one => one.errors.size == 1 and one.stacks[0].size == 2)
}

test "a mark of a cut among those words still counts" {
  expect rows_of(requests.replace("retrying", "[truncated]"))
    == ["1 likely Error at load", "1 likely TypeError at total", "1 doubted TypeError at total"]
}
