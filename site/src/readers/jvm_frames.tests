fn name_in(text: Str) -> Text? { read_frame(text).map(frame => frame.name) }

test "a frame loses its module, its class loader and its jar" {
  expect read_frame("at a.Shop.buy(Shop.kt:12) ~[shop.jar!/:1.0]")
    == Frame { name: "a.Shop.buy", place: "Shop.kt:12", file: "Shop.kt", address: "a.Shop.buy" }
  expect name_in("at java.base/java.lang.Object.wait(Native Method)") == "java.lang.Object.wait"
  expect name_in("at app//a.Shop.<init>(Unknown Source)") == "a.Shop.<init>"
  expect name_in("at shop@1.2/a.Shop$$Lambda/0x01.run(Unknown Source)") == "a.Shop$$Lambda/0x01.run"
}

test "other runtimes' frames aren't taken for the JVM's" {
  expect read_frame(each("at buy (shop.js:1:2)", "at Acme.Shop.Buy(Int32 id)", "at noon (UTC:1)"))
    is none
}

test "any JVM language's file is a place, with or without a line" {
  place = each("core.clj", "Shop.java:-1", "<generated>", "Unknown Source:2", ":7")
  expect read_frame("at a.Shop.buy({place})")?.place == place
}

test "a frame that breaks off inside its jar isn't taken for a whole one" {
  expect read_frame("at a.Shop.main(Shop.java:12) ~[shop.j") is none
}
