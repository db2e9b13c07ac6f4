import ./errors { Thrown }
import ./helpers { only_trace, stack_of, trace_of }

expect tidy_prefix(" com.acme.* ") == "com.acme"
expect tidy_prefix(`C:\shop\src\`) == "C:/shop/src"
expect tidy_prefix("./src") == "./src"

test "a prefix covers whole parts of a name or a path" {
  expect covers("com.acme", "com.acme.Shop.buy")
  expect covers("com.acme.Shop", "com.acme.Shop$1.run")
  expect covers("Acme.Shop", "Acme.Shop{each("+Till", "`1")}.Buy")
  expect covers("/srv/app", "/srv/app/main.py")
  expect covers("main.py", "main.py")
  expect not covers("com.acme", "com.acmetools.Saw.cut")
  expect not covers("acme", "com.acme.Shop.buy")
  expect not covers("/srv/app", "/srv/app.old/main.py")
  expect not covers("", "/srv/app/main.py")
}

test "the nearest frame is the innermost of the deepest cause that has one" {
  found = trace_of([
    Thrown { printed: stack_of("abcd") },
    Thrown { link: :cause, enclosing: 0, printed: stack_of("xyz"), omitted: 1 },
    Thrown { link: :suppressed, is_aside: true, printed: stack_of("s") },
  ])
  expect nearest(found, ["a", "z", "y"]) == Spot { error: 1, depth: 1 }
  expect nearest(found, ["a", "d"]) == Spot { error: 1, depth: 3 }
  expect nearest(found, ["c", "b", "s"]) == Spot { error: 0, depth: 1 }
  expect nearest(found, ["s"]) is none
  expect nearest(found, []) is none
}

fn nearest_of_node(frame: Str, typed: Str) -> Spot? {
  nearest(only_trace("Error: x\n    at {frame}\n    at node:main:1:1"), [tidy_prefix(typed)])
}

test "a folder covers its frames, whichever way Node prints them" {
  (frame, typed) = each(
    (`C:\Program Files (x86)\shop\a.js:1:2`, `C:\Program Files (x86)\shop`),
    ("file:///srv/my%20shop/a.mjs:1:2", "/srv/my shop"),
    ("file:///C:/shop/a.mjs:1:2", `C:\shop`),
    ("file:///srv/shop/a.mjs:1:2", "file:///srv/shop"),
  )
  expect nearest_of_node(frame, typed) == Spot { error: 0, depth: 0 }
}

table Folder | text: Str   | in_url: Str {
  plain      | "shop"      | "shop"
  dotted     | "shop.v2"   | "shop.v2"
  bracketed  | "shop (v2)" | "shop%20(v2)"
  accented   | "café"      | "caf%C3%A9"
  percent    | "50%25"     | "50%2525"
}

test "any folder covers its frames, as a path or as a URL" (inner: List<Folder>, on_windows: Bool) {
  folders = [Folder.plain] + inner
  (drive, separator) = if on_windows { ("C:", "\\") } else { ("", "/") }
  path = drive + folders.map(folder => "{separator}{folder.text}").join("")
  url = "file://{if on_windows { "/C:" } else { "" }}/{folders.map(one => one.in_url).join("/")}"
  for place in ["{path}{separator}a.js:1:2", "{url}/a.js:1:2"] {
    for frame in [place, "async {place}", "buy ({place})"] {
      for typed in [path, url] {
        expect nearest_of_node(frame, typed) == Spot { error: 0, depth: 0 }
      }
    }
  }
}
