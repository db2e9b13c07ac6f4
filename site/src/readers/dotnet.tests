import ../finding { find_traces }
import ../helpers { nearest_in, only_trace, outline }

const wrapped = """
  Unhandled exception. Acme.TopException: top
   ---> Acme.MidException (0x80004005): mid
  and more
   ---> System.IO.IOException: low
     at Acme.Disk.Read(Int32 size) in C:\\src\\Disk.cs:line 3
  --- End of stack trace from previous location ---
     at Acme.Shop.Load()
     --- End of inner exception stack trace ---
     at Acme.Shop.Buy()
     --- End of inner exception stack trace ---
     at Acme.Program.Main(String[] args)
  """

test "each stack goes to its own heading" {
  found = only_trace(each(wrapped, wrapped.replace("\n --->", " --->"), "ERROR {wrapped}"))
  expect outline(found)
    == ["outermost TopException: Main", "cause MidException: Buy", "cause IOException: Read Load"]
  expect found.errors.map(error => error.message) == ["top", "(0x80004005) mid\nand more", "low"]
  expect found.stacks[2][0] == :call(Frame {
    name: "Acme.Disk.Read",
    parameters: "(Int32 size)",
    place: `C:\src\Disk.cs:3`,
    file: `C:\src\Disk.cs`,
    address: "Acme.Disk.Read",
  })

  expect found.verdict() == :likely
}

test "a cut end is noticed if it takes the outermost stack" {
  found = only_trace(wrapped.lines()[..each(5..=10)].join("\n"))
  expect found.verdict() == :doubtful([:no_end])
  expect outline(found)[2].starts_with("cause IOException: Read")
}

test "a cut start is noticed" {
  expect only_trace(wrapped.lines()[each(1..=10)..].join("\n")).verdict() == :doubtful([:no_start])
}

const sql_server = """
  fail: Microsoft.AspNetCore.Diagnostics.ExceptionHandlerMiddleware[1]
        An unhandled exception has occurred while executing the request.
        Microsoft.EntityFrameworkCore.DbUpdateException: An error occurred while saving the entity changes. See the inner exception for details.
         ---> Microsoft.Data.SqlClient.SqlException (0x80131904): Violation of PRIMARY KEY constraint 'PK_Orders'.
        The statement has been terminated.
           at Microsoft.Data.SqlClient.SqlConnection.OnError(SqlException exception, Boolean breakConnection, Action`1 wrapCloseInAction)
           at Microsoft.EntityFrameworkCore.Update.ReaderModificationCommandBatch.Execute(IRelationalConnection connection)
        ClientConnectionId:5f1c0c1e-0000-4a5b-9c1d-0123456789ab
        Error Number:2627,State:1,Class:14
           --- End of inner exception stack trace ---
           at Microsoft.EntityFrameworkCore.DbContext.SaveChanges()
           at Acme.Orders.Store.Save(Order order) in /src/Store.cs:line 41
  """

const postgres = """
  Microsoft.EntityFrameworkCore.DbUpdateException: An error occurred while saving the entity changes. See the inner exception for details.
   ---> Npgsql.PostgresException (0x80004005): 23505: duplicate key value violates unique constraint "PK_Orders"
     at Npgsql.NpgsqlDataReader.NextResult(Boolean async)
    Exception data:
      Severity: ERROR
      SqlState: 23505
      MessageText: duplicate key value violates unique constraint "PK_Orders"
      Routine: _bt_check_unique
     --- End of inner exception stack trace ---
     at Microsoft.EntityFrameworkCore.DbContext.SaveChanges()
     at Acme.Orders.Store.Save(Order order) in /src/Store.cs:line 41
  """

test "a driver's details end the inner error's message" {
  (text, cause, ending) = each(
    (sql_server, "cause SqlException: OnError Execute", "\nError Number:2627,State:1,Class:14"),
    (postgres, "cause PostgresException: NextResult", "\nRoutine: _bt_check_unique"),
  )
  found = only_trace(text)
  expect outline(found) == ["outermost DbUpdateException: SaveChanges Save", cause]
  expect found.errors[1].message.ends_with(ending) and found.verdict() == :likely
  expect nearest_in(found)
    == "Store.Save: Frame 2 of DbUpdateException. No deeper cause shows a frame of yours."
}

table Detail | text: Str {
  words      | "Exception data:"
  level      | "Severity: ERROR"
  entry      | "ERROR [23000] duplicate key"
  name       | "Routine: _bt_check_unique"
  heading    | "Acme.QuotedException: x"
  row        | "id | name"
}

test "any details after an inner error's frames only lengthen its message" (
  low: List<Detail>,
  mid: List<Detail>,
) {
  extra =
    [List<Detail>(), mid, low].map(details => details.map(detail => "\n{detail.text}").join(""))
  found =
    only_trace(wrapped.replace("Buy()", "Buy(){extra[1]}").replace("Load()", "Load(){extra[2]}"))
  bare = only_trace(wrapped)
  expect found.stacks == bare.stacks and found.verdict() == :likely
  for at, error in found.errors { expect error.message == bare.errors[at].message + extra[at] }
}

test "a cut among the details is still a cut" {
  found = only_trace(postgres.replace("SqlState: 23505", each("...", "SqlState: 2[truncated]")))
  expect outline(found)
    == ["outermost DbUpdateException: SaveChanges Save", "cause PostgresException: NextResult ?"]
  expect found.verdict() == :doubtful([:cut])
}

test "details that break off don't swallow the next trace" {
  next = each(
    wrapped,
    "A.NextException: x\n ---> A.BareException: y\n   {end_of_inner}\n   at A.Main()",
    "a.NextError: x\n\tat a.A.main(A.java:1)\n   {end_of_inner}",
  )
  found = find_traces("{postgres.lines()[..6].join("\n")}\n{next}")
  expect found[0].verdict() == :doubtful([:no_end])
  expect outline(found[1]) == outline(find_traces(next)[0]) and found[1].verdict() == :likely
}

test "a compiled expression's frame is no cut" {
  found = only_trace("""
    System.InvalidOperationException: Sequence contains no elements
       at System.Linq.ThrowHelper.ThrowNoElementsException()
       at lambda_method5(Closure)
       at Acme.Shop.Rules.Run() in /src/Rules.cs:line 21
    """)
  expect outline(found)
    == ["outermost InvalidOperationException: ThrowNoElementsException lambda_method5 Run"]
  expect found.verdict() == :likely
  expect nearest_in(found) == "Rules.Run: Frame 3 of InvalidOperationException."
}

test "it's a frame with any number or none, wherever it is in a stack" (number: u32?) {
  name = "lambda_method{number.map(digits => "{digits}") else ""}"
  for parameters in ["(Closure)", "(Closure )", "(Closure, Object)"] {
    for place in ["\n   at Acme.Disk", "\n   at Acme.Shop.Load", "\n   {end_of_inner}"] {
      found = only_trace(wrapped.replace_first(place, "\n   at {name}{parameters}{place}"))
      expect found.stacks[2].has(:call(Frame { name, parameters, address: name }))
      expect found.frame_count(2) == 3 and found.errors[2].message == "low"
      expect found.verdict() == :likely
    }
  }
}

test "it's still a cut if it breaks off, or is among a JVM's frames" {
  frame = "at lambda_method5(Closure)"
  text = each(
    "{wrapped}\n   {frame.first_bytes(each(1..frame.size))}",
    "a.TopError: x\n\tat a.A.f(A.java:1)\n\t{frame}\n\tat a.A.main(A.java:2)",
  )
  expect only_trace(text).verdict() == :doubtful([:cut])
}

const event = """
  Exception Info: System.NullReferenceException
     at Acme.Shop.Rules.Run()
     at Acme.Shop.Program.Main(System.String[])
  """

test "the event log's frames are whole, though their parameters have no names" {
  found = only_trace(event)
  expect outline(found) == ["outermost NullReferenceException: Run Main"]
  expect found.verdict() == :likely
  expect nearest_in(found) == "Rules.Run: Frame 1 of NullReferenceException."
  expect only_trace(event.trim_suffix("ing[])")).verdict() == :doubtful([:cut])
}

table Method  | text: Str {
  plain       | "Acme.Shop.Buy"
  constructor | "Acme.Shop..ctor"
  setter      | "Acme.Shop.set_Price"
  lambda      | "Acme.Shop+<>c.<Buy>b__0_0"
}

table Parameter | text: Str {
  number        | "Int32"
  nested        | "State"
  qualified     | "Acme.Order"
  array         | "System.String[]"
  shared        | "System.__Canon"
  generic       | "System.Collections.Generic.List`1<Acme.order>"
  by_reference  | "Int32 ByRef"
}

test "a stack reads the same whether or not its parameters have names" (
  calls: List<(Method, List<Parameter>)>,
  is_top_level: Bool,
) {
  var text = "Exception Info: System.NullReferenceException"
  for (method, parameters) in calls.first_items(4) {
    text.add(
      "\n   at {method.text}({parameters.first_items(2).map(one => "{one.text}#").join(", ")})"
    )
  }

  text.add("\n   at Acme.Program.{if is_top_level { "<Main>$" } else { "Main" }}(System.String[]#)")
  (bare, named) = (only_trace(text.replace("#", "")), only_trace(text.replace("#", " x")))
  expect bare.layout == :dotnet and bare.verdict() == :likely and outline(bare) == outline(named)
  expect bare.stacks[0]
      .filter_map(entry => entry.frame())
      .map(frame => Frame { ..frame, parameters: "" })
    == named.stacks[0]
      .filter_map(entry => entry.frame())
      .map(frame => Frame { ..frame, parameters: "" })
}

test "such a frame is a cut wherever it breaks off" {
  frame = "at Acme.Shop.Program.Main(System.String[])"
  expect only_trace(event.replace(frame, frame.first_bytes(each(1..frame.size)))).verdict()
    == :doubtful([:cut])
}

test "a JVM's frame with no line isn't taken for one" {
  place = each("Shop.java", "Shop.kt", "SourceFile", "Unknown", "Unknown Source", "<generated>")
  method = each("buy", "<init>")
  found =
    only_trace("a.Top: x\n\tat a.Shop.{method}({place}){each("", "\n\tat a.A.main(A.java:1)")}")
  expect found.layout == :jvm and found.stacks[0][0].frame()?.place == place
  expect only_trace(
    "a.Top: x\n\tat a.b.A({each("SourceFile", "Screen.kt", "Native Method")})"
  ).layout == :jvm
}
