import ../helpers { only_trace, outline }

const wrapped = """
  Unhandled exception. Acme.TopException: top
   ---> Acme.MidException (0x80004005): mid
  and more
   ---> System.IO.IOException: low
     at Acme.Disk.Read(Int32 size) in C:\\src\\Disk.cs:line 3
  --- End of stack trace from previous location ---
     at Acme.Shop.Load()
     --- End of inner exception stack trace ---
     at Acme.Shop.Buy()
     --- End of inner exception stack trace ---
     at Acme.Program.Main(String[] args)
  """

test "each stack goes to its own heading" {
  found = only_trace(each(wrapped, wrapped.replace("\n --->", " --->"), "ERROR {wrapped}"))
  expect outline(found)
    == ["outermost TopException: Main", "cause MidException: Buy", "cause IOException: Read Load"]
  expect found.errors.map(error => error.message) == ["top", "(0x80004005) mid\nand more", "low"]
  expect found.stacks[2][0] == :call(Frame {
    name: "Acme.Disk.Read",
    parameters: "(Int32 size)",
    place: `C:\src\Disk.cs:3`,
    address: "Acme.Disk.Read",
  })

  expect found.verdict() == :likely
}

test "a cut end is noticed if it takes the outermost stack" {
  found = only_trace(wrapped.lines()[..each(5..=10)].join("\n"))
  expect found.verdict() == :doubtful([:no_end])
  expect outline(found)[2].starts_with("cause IOException: Read")
}

test "a cut start is noticed" {
  expect only_trace(wrapped.lines()[each(1..=10)..].join("\n")).verdict() == :doubtful([:no_start])
}
