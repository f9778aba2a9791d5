// Reads a score from text. README.md describes the format.
import ./fraction { Fraction, Positive }
import ./lines { InvalidLine, Line, lines_of }
import ./pitch { Pitch }
import ./score { Group, InvalidPart, Item, Note, groups_of }

// `line` is where the part starts.
pub data Part { player: Text, line: Int, groups: List<Group> }

pub fn read_score(text: Str) -> List<Part> {
  var opening_tempo: Positive? = none, drafts = List<Draft>()
  for line in lines_of(text) {
    words = line.text.words().list()
    if words[0] == "part" {
      player = line.name()
      if drafts.any(draft => draft.player == player) {
        fail line.invalid("{player} already has a part")
      }

      if drafts.last() is some(before) { before.refuse_final_tempo(player) }
      drafts.push(Draft { player, line: line.number, has_opening_tempo: opening_tempo is not none })
      if opening_tempo is some(tempo) { drafts[drafts.size - 1].add(line, :tempo(tempo)) }
    } else if edit drafts.last() is some(draft) {
      draft.read_line(line)
    } else if words is ["tempo", number] {
      opening_tempo = read_positive(line, "a tempo", number)
    } else {
      fail line.invalid("expected `part NAME` before the music")
    }
  }

  drafts.map(draft => draft.finish())
}

type Draft {
  player: Text,
  line: Int,
  // The first item is the score's opening tempo, which isn't written in this part.
  has_opening_tempo: Bool,
  items: List<Item> = [],
  item_lines: List<Int> = [],
  // A note with no duration is as long as the one before.
  beats: Positive = Fraction(1),
}

fn Draft.add(edit self, line: Line, take item: Item) {
  @items.push(item)
  @item_lines.push(line.number)
}

// A tempo just above a `part` line is surely meant for that part, which would be timed without it.
fn Draft.refuse_final_tempo(self, next_player: Str) {
  last = @items.find_last_where(item => item is :tempo(_) | :chord(_, _) | :rest(_)) else return
  if @items[last] is not :tempo(_) or (last == 0 and @has_opening_tempo) { return }

  number = @item_lines[last]
  advice = "put it after `part {next_player}` if it's for that one"
  fail InvalidLine { number, message: "this tempo ends {@player}'s part, so {advice}" }
}

fn Draft.finish(self) -> Part {
  groups = groups_of(@items) catch InvalidPart(e) {
    fail InvalidLine { number: @item_lines[e.item], message: e.mistake.message }
  }

  Part { player: @player, line: @line, groups }
}

fn Draft.read_line(edit self, line: Line) {
  spaced = line.text.replace("[", " [ ").replace("]", " ]").replace("|", " | ").replace("'", " ' ")
  words = spaced.words().list()
  var at = 0
  while at < words.size {
    word = words[at]
    at += 1
    match word {
      "|" => @add(line, :bar_line)
      "'" => @add(line, :breath_mark)
      "tempo" | "bar" => {
        number = words.get(at) else fail line.invalid("expected a number after {word}")
        at += 1
        @add(line, read_marking(line, word, number))
      }
      "[" => {
        count = words[at..].find_where(later => later.starts_with("]"))
          else fail line.invalid("a chord has to end with ] on the line where it starts")
        @read_chord(line, words[at..at + count], words[at + count].trim_prefix("]"))
        at += count + 1
      }
      else => @read_note_or_rest(line, word)
    }
  }
}

fn read_marking(line: Line, word: Str, number: Str) -> Item {
  if word == "tempo" { return :tempo(read_positive(line, "a tempo", number)) }
  digits = number.to_u64() else fail line.invalid("`{number}` isn't a bar number")
  :bar_number(u32.of(digits) else fail line.invalid("`{number}` is too large for a bar number"))
}

fn Draft.read_note_or_rest(edit self, line: Line, word: Str) {
  name = word.cut(':').0
  ending = word.trim_prefix(name)
  if name != "r" { return @read_chord(line, [name], ending) }
  @read_duration(line, ending)
  @add(line, :rest(@beats))
}

// `ending` is what follows the notes, such as `:3/2~`.
fn Draft.read_chord(edit self, line: Line, names: [Str], ending: Str) {
  if names.is_empty() { fail line.invalid("a chord needs a note") }
  notes = names.map(name => {
    pitch = Pitch.parse(name.trim_suffix("~"))
      else fail line.invalid("`{name}` isn't a pitch such as F#5")
    Note { pitch, is_tied: name.ends_with("~") or ending.ends_with("~") }
  })

  @read_duration(line, ending.trim_suffix("~"))
  @add(line, :chord(notes, @beats))
}

fn Draft.read_duration(edit self, line: Line, ending: Str) {
  if ending.is_empty() { return }
  number = ending.strip_prefix(":") else fail line.invalid("expected : before `{ending}`")
  @beats = read_positive(line, "a duration", number)
}

fn read_positive(line: Line, what: Str, text: Str) -> Positive {
  if Fraction.parse(text) is some(number) and not number.is_zero() { return number }
  fail line.invalid("{what} is a number above 0, such as 3, 3/2 or 1.5, and `{text}` isn't")
}
