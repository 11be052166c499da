fn packed() -> Arrangement {
  var arrangement = Arrangement.new()
  arrangement.put("vase", "tray")
  arrangement.put("tray", "crate")
  arrangement.put("crate", "room")
  arrangement
}

test "an item is where it was last put, and takes its contents along" {
  var arrangement = packed()
  arrangement.put("tray", "room")
  expect arrangement.place_of("tray") == "room" and arrangement.place_of("vase") == "tray"

  arrangement.put("tray", none)
  expect arrangement.place_of("tray") is none and arrangement.place_of("vase") == "tray"
}

test "a container can't go inside itself, however indirectly" {
  expect packed().would_loop("crate", each("crate", "tray", "vase"))
}

test "any other move is allowed" {
  expect not packed().would_loop("tray", each("crate", "room", "new shelf"))
  expect not packed().would_loop("room", none)
}
