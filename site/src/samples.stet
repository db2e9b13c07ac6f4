// Traces to try the page with. The programs in them are made up.

const checkout: Str = embed "samples/java.txt"
const reports: Str = embed "samples/python.txt"
const shipping: Str = embed "samples/node.txt"
const billing: Str = embed "samples/dotnet.txt"

// Many log shippers keep only the first 16 KB of an entry.
const clipped: Text = checkout.first_bytes(16_384)

pub table Sample | title: Str  | detail: Str                           | text: Str {
  java           | "Java"      | "A timeout, wrapped three times"      | checkout
  python         | "Python"    | "Bad JSON, deep in a recursion"       | reports
  node           | "Node.js"   | "A price with a comma in it"          | shipping
  dotnet         | ".NET"      | "A duplicate key, two layers down"    | billing
  cut            | "Cut short" | "The Java trace, clipped by a logger" | clipped
}
