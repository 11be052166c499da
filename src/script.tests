import sim
import unicode

test "every command is read, and comments and blank lines are passed over" {
  text = """
    # Two devices.
    nodes ann bob

    network delay 2m loss 100% repeat 5%
    network
    move ann vase into tray#4  # a comment
    move bob vase out
    offline bob
    online bob
    crash ann
    crash bob after 2
    restart ann
    copy bob to ann
    wait 2h
    settle
    show ann
    history bob
    history bob vase
    disputes ann
    where bob tray#4
    """
  expect parse(text) == Script {
    names: ["ann", "bob"],
    commands: [
      :network(Conditions { loss: 100, repeat: 5, max_delay: 120 }),
      :network(Conditions {}),
      :move(0, "vase", "tray#4"),
      :move(1, "vase", none),
      :offline(1),
      :online(1),
      :crash(0),
      :crash_after(1, 2),
      :restart(0),
      :copy_device(from: 1, to: 0),
      :wait(7200),
      :settle,
      :show(0),
      :history(1),
      :item_history(1, "vase"),
      :disputes(0),
      :locate(1, "tray#4"),
    ],
  }
}

test "a script that was saved on Windows is read" {
  expect parse("\u{feff}nodes ann\r\nshow ann\r\n").commands == [:show(0)]
}

test "a stray CR or a page break between lines hides nothing, and is passed over" {
  expect parse("nodes ann\r\r\n\u{c}\n\rshow ann\r").commands == [:show(0)]
}

// All that Unicode counts as ending a line.
table Ending          | text: Str  | is_allowed: Bool {
  lf                  | "\n"       | true
  cr_lf               | "\r\n"     | true
  cr                  | "\r"       | false
  vertical_tab        | "\u{b}"    | false
  form_feed           | "\u{c}"    | false
  next_line           | "\u{85}"   | false
  line_separator      | "\u{2028}" | false
  paragraph_separator | "\u{2029}" | false
}

// Each of these ends a line, and a command follows it.
data Break { has_comment: Bool, ending: Ending }

test "however its lines end, a script has all its commands, or is refused at the first odd end" (
  breaks: List<Break>,
) {
  var text = "nodes ann", commands = List<Command>()
  for seconds, line_break in breaks {
    if line_break.has_comment { text.add("  # a comment") }
    text.add("{line_break.ending.text}wait {seconds}s")
    commands.push(:wait(seconds))
  }

  if breaks.find_where(line_break => not line_break.ending.is_allowed) is some(at) {
    expect mistake_in(text).starts_with("{at + 1}: ")
  } else {
    expect parse(text) == Script { names: ["ann"], commands }
  }
}

// Each way that a word can have a # in it. The number keeps names apart.
type Word = plain | hash_inside | hash_last | hash_first | two_hashes | hash_alone

fn Word.spelled(self, number: Int) -> Text {
  match self {
    :plain => "tray{number}"
    :hash_inside => "tray#{number}"
    :hash_last => "tray{number}#"
    :hash_first => "#{number}"
    :two_hashes => "##"
    :hash_alone => "#"
  }
}

test "each word before a lone # is read as it's written, or the line is refused" (
  words: List<Word>,
) {
  spelled = List.filled_by(words.size, at => words[at].spelled(at))
  gap = each(" ", "\t", "   ")
  rest = gap + spelled.join(gap)
  meant = words.find(:hash_alone) else words.size

  if words[..meant].any(word => word is :hash_first | :two_hashes) {
    command = each("move ann urn into tray", "move ann", "network", "settle")
    expect mistake_in("nodes ann\n{command}{rest}").starts_with("2: a word can't begin with #")
    expect mistake_in("nodes ann{rest}").starts_with("1: a word can't begin with #")
  } else {
    expect parse("nodes ann{rest}").names[1..] == spelled[..meant]
    expect (mistake_in("nodes ann\nsettle{rest}") == "no mistake") == (meant == 0)
  }

  // Whatever follows, a line whose first word begins with # is a comment.
  expect parse("nodes ann\n{each("", gap)}{each("#", "#4", "##")}{rest}").commands.is_empty()
}

// The odd spaces that README.md lists, and three characters that have no width.
const blank_codes = """
  00A0 1680 2000 2001 2002 2003 2004 2005 2006 2007 2008 2009 200A 200B 202F 205F 2060 3000 FEFF
  """

fn char_of(code: Str) -> Char {
  Char.of(u32(code.parse_digits(16) else panic("not hex"))) else panic("not a character")
}

test "an odd space is refused by its code anywhere outside a comment, and passed over in one" {
  // Each line is split where its comment's text begins.
  (before, comment) = each(
    ("", ""),
    ("move ann cup into tray", ""),
    ("\twait 5s ", ""),
    ("show ann # ", "a note"),
    (" #", "a note"),
  )
  line = before + comment
  for code in blank_codes.words() {
    for at in 0..=line.size {
      text = "nodes ann\n{line[..at]}{char_of(code)}{line[at..]}\nsettle"
      if comment.is_empty() or at < before.size {
        expect mistake_in(text).starts_with("2: U+{code} ")
      } else {
        expect parse(text) == parse("nodes ann\n{line}\nsettle")
      }
    }
  }
}

test "only one byte order mark is passed over, and only at the very start" {
  expect parse("\u{feff}{each("", "#note\n")}nodes ann").names == ["ann"]
  expect mistake_in("{each("\u{feff}", " ", "nodes ")}\u{feff}nodes ann").starts_with("1: U+FEFF ")
}

// Default_Ignorable_Code_Point, from Unicode's DerivedCoreProperties.txt.
fn is_ignorable(c: Char) -> Bool {
  Int(c) is 0xad | 0x34f | 0x61c | 0x115f..=0x1160 | 0x17b4..=0x17b5 | 0x180b..=0x180f
    | 0x200b..=0x200f | 0x202a..=0x202e | 0x2060..=0x206f | 0x3164 | 0xfe00..=0xfe0f | 0xfeff
    | 0xffa0 | 0xfff0..=0xfff8 | 0x1bca0..=0x1bca3 | 0x1d173..=0x1d17a | 0xe0000..=0xe0fff
}

test "every default ignorable character is refused outside a comment, and passed over in one" {
  for number in 0..=0x10ffff {
    c = Char.of(u32(number)) else continue
    if not is_ignorable(c) { continue }

    // The marks that change the direction of text count as control characters.
    message = if number is 0x61c | 0x200e..=0x200f | 0x202a..=0x202e | 0x2066..=0x2069 {
      "a word has a control character in it"
    } else {
      "U+{number.hex(4).upper_ascii()} looks like a space or like nothing"
    }

    expect mistake_in("nodes ann{c}").starts_with("1: {message}")
    expect mistake_in("nodes ann\nmove ann va{c}se out").starts_with("2: {message}")
    expect mistake_in("nodes ann\n{c}").starts_with("2: {message}")
    expect parse("#{c}\nnodes ann # {c}").names == ["ann"]
  }
}

test "any other character that can be printed is kept in a name, in its composed form" {
  blanks = blank_codes.words().map(code => char_of(code))
  for number in 0x21..=0xffff {
    c = Char.of(u32(number)) else continue
    if blanks.has(c) or is_ignorable(c) or c.is_unsafe_to_print() { continue }
    expect parse("nodes cup{c}").names == [unicode.nfc("cup{c}")]
  }
}

// Three ways to write each letter. The last three letters only look like others, and have one way.
table Letter     | composed: Str     | decomposed: Str            | other: Str {
  e_acute        | "\u{e9}"          | "e\u{301}"                 | "e\u{341}"
  a_ring         | "\u{c5}"          | "A\u{30a}"                 | "\u{212b}"
  two_accents    | "\u{1ec7}"        | "e\u{323}\u{302}"          | "e\u{302}\u{323}"
  never_one_char | "q\u{323}\u{307}" | "q\u{323}\u{307}"          | "q\u{307}\u{323}"
  hangul         | "\u{d55c}"        | "\u{1112}\u{1161}\u{11ab}" | "\u{d558}\u{11ab}"
  capital_k      | "K"               | "K"                        | "\u{212a}"
  small_k        | "k"               | "k"                        | "k"
  wide_k         | "\u{ff4b}"        | "\u{ff4b}"                 | "\u{ff4b}"
  fi_ligature    | "\u{fb01}"        | "\u{fb01}"                 | "\u{fb01}"
}

// Each % stands for a name's letters.
table lines_with_names(verb: Verb) -> Str {
  :nodes                       => "nodes %1 %2"
  :move                        => "move %1 %3 into %4\nmove %2 %3 out"
  :offline                     => "offline %1"
  :online                      => "online %1"
  :crash                       => "crash %1\ncrash %2 after 1"
  :restart                     => "restart %1"
  :copy                        => "copy %1 to %2"
  :show                        => "show %1"
  :history                     => "history %1\nhistory %2 %3"
  :disputes                    => "disputes %1"
  :where                       => "where %1 %3"
  :network or :wait or :settle => ""
}

test "however a name is written each time, every command reads it in its composed form" (
  letters: List<Letter>,
) {
  template = Verb.all.map(verb => lines_with_names(verb)).join("\n")
  var mixed = ""
  for c in template.chars {
    if c == '%' { mixed.add(any_spelling(letters)) } else { mixed.push_char(c) }
  }

  name = letters.map(letter => letter.composed).join("")
  parsed = parse(mixed)
  expect parsed == parse(template.replace("%", name))
  expect parsed.names == ["{name}1", "{name}2"]
  expect parsed.commands[0] == :move(0, "{name}3", "{name}4")

  (one, another) = (any_spelling(letters), any_spelling(letters))
  expect mistake_in("nodes {one}1 {another}1") == "1: two nodes are named {name}1"
  expect mistake_in("nodes {one}1\nshow {another}2") == "2: there's no node named {name}2"
}

fn any_spelling(letters: [Letter]) -> Text {
  letters.map(letter => [letter.composed, letter.decomposed, letter.other][Sim.below(3)]).join("")
}

fn mistake_in(text: Str) -> Text {
  _ = parse(text) catch mistake { return "{mistake.line_number}: {mistake.message}" }
  "no mistake"
}

test "the nodes are named first, and once" {
  expect mistake_in(each("", "nodes", "settle")) == "1: a script begins with: nodes NAME..."
  expect mistake_in("nodes ann ann") == "1: two nodes are named ann"
  expect mistake_in("nodes ann\n\nnodes bob") == "3: the nodes are already named"
}

test "a mistake in a command says what was expected" {
  expect mistake_in("nodes a\njump a") == "2: there's no command jump"
  expect mistake_in("nodes a\nshow b") == "2: there's no node named b"
  expect mistake_in("nodes a\ncrash") == "2: expected: crash NODE [after COUNT]"
  expect mistake_in("nodes a\nnetwork loss") == "2: expected: {Verb.network.usage}"
  expect mistake_in("nodes a\nmove a \u{1b}[2J out") == "2: a word has a control character in it"
}

test "a question with a word too few or too many is refused" {
  expect mistake_in("nodes a\ndisputes{each("", " a vase")}") == "2: expected: disputes NODE"
  expect mistake_in("nodes a\nwhere{each("", " a", " a vase tray")}")
    == "2: expected: where NODE ITEM"
  expect mistake_in("nodes a\nhistory{each("", " a vase tray")}")
    == "2: expected: history NODE [ITEM]"
}

test "a copy names two different nodes, and has no word too few or too many" {
  expect mistake_in("nodes a b\ncopy a to a") == "2: a can't be copied to itself"
  expect mistake_in("nodes a b\ncopy {each("a to c", "c to a", "c to c")}")
    == "2: there's no node named c"
  expect mistake_in(
    "nodes a b\ncopy {each("", "a", "a b", "a to", "to b", "a into b", "a to b a")}"
  ) == "2: expected: copy NODE to NODE"
  expect parse("nodes to copy\ncopy copy to to").commands == [:copy_device(from: 1, to: 0)]
}

test "a number that's out of range is refused" {
  expect mistake_in("nodes a\nnetwork loss {each("101%", "-1%", "5", "%")}").contains("a rate")
  expect mistake_in("nodes a\ncrash a after {each("-1", "99999999999999999999")}")
    .contains("a count")
  expect mistake_in("nodes a\nwait {each("5", "-5s", "4294967296s", "9223372036854775807h")}")
    .contains("a time")
}

test "any line is either read or refused" (verb: Verb, rest: Text) {
  _ = mistake_in("nodes a\n{verb.name} {each("", "a ", "loss ")}{rest}")
}
