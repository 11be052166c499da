import ./script { Script }

fn generated(seed: Int, node_count: Count, item_count: Count, move_count: Size) -> Script {
  var text = ""
  generate(seed, node_count, item_count, move_count, line => text.add("{line}\n"))
  script.parse(text)
}

test "a generated script can be read, and has the nodes and moves that were asked for" (
  seed: Int,
  item_count: Count,
  move_count: u8,
) {
  node_count = each(1, 4)
  made = generated(seed, node_count, item_count, move_count)
  expect made.names.size == node_count
  expect made.commands.count(command => command is :move(_, _, _)) == move_count
}

test "a long script has each kind of trouble, and depends on its seed" {
  made = generated(1, 3, 8, 200)
  expect made.commands.any(command => command is :offline(_))
  expect made.commands.any(command => command is :online(_))
  expect made.commands.any(command => command is :crash_after(_, _))
  expect made.commands.any(command => command is :restart(_))
  expect made == generated(1, 3, 8, 200) and made != generated(2, 3, 8, 200)
}
