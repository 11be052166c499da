// Reads the script that drives a simulation. README.md lists its commands.
import unicode
import ./arrangement { Item, Place }
import ./moves { NodeId }
import ./network { Conditions, Percent, Seconds }

pub type Command =
  | network(Conditions)
  | move(NodeId, Item, Place)
  | offline(NodeId)
  | online(NodeId)
  | crash(NodeId)
  | crash_after(NodeId, action_count: Size)
  | restart(NodeId)
  | copy_device(from: NodeId, to: NodeId)
  | wait(Seconds)
  | settle
  | show(NodeId)
  | history(NodeId)
  | item_history(NodeId, Item)
  | disputes(NodeId)
  | locate(NodeId, Item)

// A node's id is the position of its name.
pub data Script { names: List<Text>, commands: List<Command> } where names.size >= 1

pub data Mistake { line_number: Int, message: Text }
type Problem { message: Text }

table Verb | usage: Str {
  nodes    | "nodes NAME..."
  network  | "network [loss N%] [repeat N%] [delay TIME]"
  move     | "move NODE ITEM into CONTAINER, or move NODE ITEM out"
  offline  | "offline NODE"
  online   | "online NODE"
  crash    | "crash NODE [after COUNT]"
  restart  | "restart NODE"
  copy     | "copy NODE to NODE"
  wait     | "wait TIME"
  settle   | "settle"
  show     | "show NODE"
  history  | "history NODE [ITEM]"
  disputes | "disputes NODE"
  where    | "where NODE ITEM"
}

const nodes_come_first = "a script begins with: nodes NAME..."

pub fn parse(text: Str) -> Script {
  var ids = Map<Text, NodeId>(), commands = List<Command>()

  // `lines` passes over one byte order mark at the start.
  for index, line in text.lines() {
    {
      if has_odd_break(line) {
        fail Problem { message: "a line has to end with LF or CR LF" }
      }

      words = words_of(line)
      if words.is_empty() { continue }
      if ids.is_empty() {
        ids = parse_nodes(words)
      } else {
        commands.push(parse_command(words, ids))
      }
    } catch problem {
      fail Mistake { line_number: index + 1, message: problem.message }
    }
  }

  if ids.is_empty() { fail Mistake { line_number: 1, message: nodes_come_first } }
  Script { names: ids.keys(), commands }
}

// An editor may show such a line as two, and its second half would pass for a comment or for names.
fn has_odd_break(line: Str) -> Bool {
  line.trim().chars.any(c => c is '\r' | '\u{b}' | '\u{c}' | '\u{85}' | '\u{2028}' | '\u{2029}')
}

// After a command, only a # by itself starts a comment, so that neither tray#4 nor tray #4 is cut
// short. Each word is put in Unicode's composed form, so that a name has one spelling from here on.
fn words_of(line: Str) -> List<Text> {
  var words = List<Text>()
  for word in line.words() {
    if word == "#" or (words.is_empty() and word.starts_with("#")) { break }
    check_word(word)
    words.push(unicode.nfc(word))
  }

  words
}

fn check_word(word: Str) {
  // This comes first, since a # with an odd space after it looks like a comment.
  if word.chars.first_where(c => looks_blank(c)) is some(blank) {
    code = Int(blank).hex(4).upper_ascii()
    fail Problem {
      message: "U+{code} looks like a space or like nothing: remove it, or type a space",
    }
  }

  if word.starts_with("#") {
    fail Problem {
      message: "a word can't begin with #: write a name as in tray#4, or a comment as in # a note",
    }
  }

  if word.chars.any(c => c.is_unsafe_to_print()) {
    fail Problem { message: "a word has a control character in it" }
  }
}

// One of these would make a second name that looks the same as the first. The marks that change the
// direction of text are ignorable too, but they're refused as control characters.
fn looks_blank(c: Char) -> Bool {
  c is '\u{a0}' | '\u{1680}' | '\u{2000}'..='\u{200a}' | '\u{202f}' | '\u{205f}' | '\u{3000}'
    or (unicode.is_default_ignorable(c) and not c.is_unsafe_to_print())
}

fn parse_nodes(words: [Text]) -> Map<Text, NodeId> {
  ["nodes", _, ..] = words else fail Problem { message: nodes_come_first }
  var ids = Map<Text, NodeId>()
  for id, name in words[1..] {
    if ids.has(name) { fail Problem { message: "two nodes are named {name}" } }
    ids[name] = id
  }

  ids
}

fn parse_command(words: [Text], ids: Map<Text, NodeId>) -> Command {
  match words {
    ["nodes", ..] => fail Problem { message: "the nodes are already named" }
    ["network", ..] => :network(parse_conditions(words[1..]))
    ["move", name, item, "into", container] => :move(find_node(name, ids), item, container)
    ["move", name, item, "out"] => :move(find_node(name, ids), item, none)
    ["offline", name] => :offline(find_node(name, ids))
    ["online", name] => :online(find_node(name, ids))
    ["crash", name] => :crash(find_node(name, ids))
    ["crash", name, "after", count] => :crash_after(find_node(name, ids), parse_count(count))
    ["restart", name] => :restart(find_node(name, ids))
    ["copy", source, "to", target] => parse_copy(source, target, ids)
    ["wait", time] => :wait(parse_time(time))
    ["settle"] => :settle
    ["show", name] => :show(find_node(name, ids))
    ["history", name] => :history(find_node(name, ids))
    ["history", name, item] => :item_history(find_node(name, ids), item)
    ["disputes", name] => :disputes(find_node(name, ids))
    ["where", name, item] => :locate(find_node(name, ids), item)
    else => {
      verb = Verb.from_name(words[0]) else fail Problem { message: "there's no command {words[0]}" }
      fail misused(verb)
    }
  }
}

fn misused(verb: Verb) -> Problem { Problem { message: "expected: {verb.usage}" } }

fn find_node(name: Str, ids: Map<Text, NodeId>) -> NodeId {
  ids.get(name) else fail Problem { message: "there's no node named {name}" }
}

fn parse_copy(source: Str, target: Str, ids: Map<Text, NodeId>) -> Command {
  (from, to) = (find_node(source, ids), find_node(target, ids))
  if from == to {
    fail Problem { message: "{source} can't be copied to itself" }
  }

  :copy_device(from, to)
}

fn parse_conditions(words: [Text]) -> Conditions {
  var conditions = Conditions {}
  for setting in words.chunks(2) {
    match setting {
      ["loss", rate] => conditions.loss = parse_percent(rate)
      ["repeat", rate] => conditions.repeat = parse_percent(rate)
      ["delay", time] => conditions.max_delay = parse_time(time)
      else => fail misused(:network)
    }
  }

  conditions
}

fn parse_count(word: Str) -> Size {
  if word.parse_digits(10) is some(number) and Size.of(number) is some(count) { return count }
  fail Problem { message: "expected a count of actions, but found {word}" }
}

fn parse_percent(word: Str) -> Percent {
  if number_before(word, "%") is some(number) and Percent.of(number) is some(rate) { return rate }
  fail Problem { message: "expected a rate from 0% to 100%, but found {word}" }
}

fn parse_time(word: Str) -> Seconds {
  for (unit, unit_seconds) in [("s", 1), ("m", 60), ("h", 3600)] {
    number = number_before(word, unit) else continue
    if number.checked_mul(unit_seconds) is some(total) and Seconds.of(total) is some(seconds) {
      return seconds
    }
  }

  fail Problem {
    message: "expected a time such as 30s, 5m or 2h, under 136 years, but found {word}",
  }
}

fn number_before(word: Str, suffix: Str) -> Int? {
  Int.of(try (try word.strip_suffix(suffix)).parse_digits(10))
}
