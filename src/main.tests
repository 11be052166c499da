// These tests run the real main on a simulated machine, to try its files, options and exit codes.
// Those in end_to_end/ use the same helpers to play scripts, with a file for each subject.
import server/scenarios { CommandResult, run_command, start_command, write_file }

pub fn with_tool(scene: fn()) {
  scenarios.run(main, autostart: false, files: [("quiet", "nodes ann\nshow ann\n")], scene)
}

pub fn printed(lines: Str) -> CommandResult { CommandResult { stdout: "{lines}\n" } }

pub fn refused(message: Str) -> CommandResult {
  CommandResult { exit_code: 2, stderr: "movesync: {message}\n" }
}

pub fn lines_for(count: Size, line: fn(Int) -> Text) -> Text {
  List.filled_by(count, number => line(number)).join("\n")
}

test "a script is read from a file, and nothing runs if it has a mistake" with scenarios {
  with_tool(() => {
    expect run_command("run quiet") == printed("0:00:00 ann has 0 moves, 0 skipped")
    expect run_command("run x") == refused("\"x\": no such file or folder")
    expect run_command("run", input: "nodes ann\nshow ann\nshow bob")
      == refused("line 3: there's no node named bob")

    write_file("binary", [u8(0xff)])
    expect run_command("run binary") == refused("the script isn't UTF-8")
    expect run_command("--help").stdout.contains("usage")
  })
}

test "a generated script settles, and the same seed repeats a run" with scenarios {
  with_tool(() => {
    input = run_command("generate --seed {each(1..4)} --nodes 4 --moves 60").stdout
    played = run_command("run --seed 5", input: input)
    expect played.exit_code == 0 and played.stdout.contains("settled: all nodes agree")
    expect run_command("run --seed 5", input: input) == played
    expect run_command("run --seed 6", input: input) != played
    expect run_command("generate --nodes 0").exit_code == 2
  })
}

test "a generated script with no moves still settles and shows a device" with scenarios {
  with_tool(() => {
    expect run_command("generate --nodes 2 --moves 0") == printed("""
      nodes device1 device2
      network loss 25% repeat 20% delay 40s
      settle
      show device1
      """)
  })
}

test "a reader that goes away ends the tool with 141" with scenarios {
  with_tool(() => {
    process = start_command("run quiet")
    process.close_output()
    expect process.wait_for_exit(1m) == 141
  })
}
