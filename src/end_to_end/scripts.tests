// How a script is read: its mistakes, its comments and its names.
import server/scenarios { run_command }
import ../main { printed, refused, with_tool }

test "where with no item is refused, and nothing is recorded" with scenarios {
  with_tool(() => {
    expect run_command("run", input: "nodes ann\nmove ann vase into tray\nwhere ann\n")
      == refused("line 3: expected: where NODE ITEM")
  })
}

test "a script whose lines end with CR alone is refused, and doesn't pass unplayed" with scenarios {
  with_tool(() => {
    expect run_command("run", input: "nodes ann bob  # two\rmove ann vase into tray\rsettle\r")
      == refused("line 1: a line has to end with LF or CR LF")
  })
}

test "tray #4 is refused, and nothing is recorded" with scenarios {
  input = "nodes ann\nmove ann urn into shelf\nmove ann vase into tray #4\nshow ann\n"
  with_tool(() => {
    expect run_command("run", input: input) == refused(
      "line 3: a word can't begin with #: write a name as in tray#4, or a comment as in # a note"
    )
  })
}

test "a name with a no-break space is refused, and nothing is recorded" with scenarios {
  twins = "nodes ann\nmove ann cup into shelf\nmove ann cup\u{a0} into tray\nshow ann\n"
  with_tool(() => {
    expect run_command("run", input: twins)
      == refused("line 3: U+00A0 looks like a space or like nothing: remove it, or type a space")
    expect run_command("run", input: "nodes ann\nmove ann vase into tray\u{202f}\nshow ann\n")
      == refused("line 2: U+202F looks like a space or like nothing: remove it, or type a space")
  })
}

test "a comment may have a # or a no-break space in it, and a name an accent" with scenarios {
  input = """
    #4 is the blue tray
    nodes ann # just one
    move ann vase into tray#4 # was in #5
    move ann urn into tray # 4
    move ann café into tray #
      #note\u{a0}to self
    show ann # no\u{a0}harm here
    """
  with_tool(() => {
    expect run_command("run", input: input) == printed("""
      0:00:00 ann confirms 1@ann vase into tray#4
      0:00:00 ann confirms 2@ann urn into tray
      0:00:00 ann confirms 3@ann café into tray
      0:00:00 ann has 3 moves, 0 skipped
        tray
          café
          urn
        tray#4
          vase
      """)
  })
}

test "an accent makes one name, however it's written" with scenarios {
  input = """
    nodes ann zoe\u{308}
    move ann caf\u{e9} into tray
    move zo\u{eb} cafe\u{301} into shelf # soft\u{ad}hyphen
    move ann caff into shelf
    move ann Caf\u{e9} into shelf
    settle
    show ann
    disputes zoe\u{308}
    where ann cafe\u{301}
    history ann cafe\u{301}
    """
  with_tool(() => {
    expect run_command("run", input: input) == printed("""
      0:00:00 ann confirms 1@ann caf\u{e9} into tray
      0:00:00 zo\u{eb} confirms 1@zo\u{eb} caf\u{e9} into shelf
      0:00:00 ann confirms 2@ann caff into shelf
      0:00:00 ann confirms 3@ann Caf\u{e9} into shelf
      0:00:00 zo\u{eb} now disputes caf\u{e9}
      0:00:00 ann now disputes caf\u{e9}
      0:00:00 settled: all nodes agree on 4 moves, 0 skipped
      0:00:00 ann has 4 moves, 0 skipped
        shelf
          Caf\u{e9}
          caff
          caf\u{e9} (disputed)
        tray
      0:00:00 zo\u{eb} has 1 dispute
        caf\u{e9}, shown in shelf
          1@ann caf\u{e9} into tray
          1@zo\u{eb} caf\u{e9} into shelf
      0:00:00 ann finds caf\u{e9}
        shelf
          caf\u{e9} (disputed)
      0:00:00 ann has 2 moves of caf\u{e9}, 0 skipped
        1@ann caf\u{e9} into tray
        1@zo\u{eb} caf\u{e9} into shelf
      """)
  })
}

test "two devices can't share a name by writing its accent differently" with scenarios {
  with_tool(() => {
    expect run_command("run", input: "nodes zo\u{eb} zoe\u{308}\nmove zo\u{eb} vase into tray\n")
      == refused("line 1: two nodes are named zo\u{eb}")
  })
}

test "a name with a soft hyphen is refused, and nothing is recorded" with scenarios {
  twins = "nodes ann\nmove ann vase into tray\nmove ann va\u{ad}se into shelf\n"
  with_tool(() => {
    expect run_command("run", input: twins)
      == refused("line 3: U+00AD looks like a space or like nothing: remove it, or type a space")
  })
}

test "a direction mark is a control character, and only the first mistake is named" with scenarios {
  input = "nodes ann\nmove ann vase into tray\nmove ann va\u{200e}se out\nshow bob\n"
  with_tool(() => {
    expect run_command("run", input: input)
      == refused("line 3: a word has a control character in it")
  })
}
