import ./helpers { only_trace }
import ./samples { Sample }

fn likely_prefixes(text: Str) -> List<Text> {
  suggestions([only_trace(text)])
    .filter(one => not one.is_library)
    .map(one => "{one.prefix} {one.frames}")
}

test "each example suggests its own code, and none of its libraries" {
  expect likely_prefixes(Sample.java.text)
    == ["com.acme 13", "com.acme.checkout 6", "com.acme.pricing 6", "com.acme.platform 1"]
  expect likely_prefixes(Sample.python.text) == ["/srv/app/reports 8"]
  expect likely_prefixes(Sample.node.text)
    == ["/srv/shop/src 6", "/srv/shop/src/shipping 5", "/srv/shop/src/routes 1"]
  expect likely_prefixes(Sample.dotnet.text) == ["Acme 4", "Acme.Billing 3", "Acme.Api 1"]
}

test "code that's in no package is suggested by its class or its file" {
  expect prefixes_of(Frame { name: "Main.run", address: "Main.run" }) == ["Main"]
  expect prefixes_of(Frame { name: "run", address: "main.py" }) == ["main.py"]
}

test "a frame in a module that was loaded from a data: URL doesn't hold up the page" {
  address = "data:text/javascript;base64,{"AAAA/".repeat(500)}"
  offered = prefixes_of(Frame { name: "run", address })
  expect offered.sum(prefix => prefix.size) <= 30 * address.size
}
