// Plays a scenario's lines on a board. It uses no ports, and returns what there is to print.
import layers { Board, Refusal, Rules, Unresolvable }
import ./explain
import ./syntax { Declaration, Setting, Statement }

pub data Mistake { line: Int, column: Int? = none, message: Text }

pub type Replay {
  board: Board,
  line: Int = 0,
  has_started: Bool = false,  // whether a piece or an effect has been added
  has_shown: Bool = false,
}

pub fn Replay.new() -> Replay {
  Replay { board: Board(Rules {}) catch _ { panic("empty rules can't repeat a name") } }
}

// Plays the scenario's next line, and returns the lines to print.
pub fn Replay.play(edit self, line: [u8]) -> List<Text> fails Mistake {
  @line += 1
  text = line.utf8() else fail @mistake("the line isn't UTF-8")
  parsed = syntax.parse_line(text, @board.rules) catch e {
    fail Mistake { line: @line, column: e.column, message: e.message }
  }

  statement = parsed else return []
  @run(statement) catch Refusal(refusal) { fail @mistake("{refusal}") }
}

// A scenario that never asked to see the pieces shows them at its end.
pub fn Replay.finish(self) -> List<Text> fails Mistake {
  if @has_shown { [] } else { @show("at the end", []) }
}

fn Replay.run(edit self, take statement: Statement) -> List<Text> fails Mistake | Refusal {
  match take statement {
    :declare(declaration, names) => @declare(declaration, names)
    :piece(name, settings) => {
      @has_started = true
      @board.add_piece(name)
      @set_base(name, settings)
    }
    :base(name, settings) => @set_base(name, settings)
    :effect(effect) => {
      @has_started = true
      name = effect.name
      if @board.add_effect(effect) is some(replaced) {
        return ["at line {@line}: {name} replaces {replaced}"]
      }
    }
    :remove_piece(name) => return describe_endings(@line, @board.remove_piece(name))
    :remove_effect(name) => @board.remove_effect(name)
    :end_event(event) => return describe_endings(@line, @board.end_event(event))
    :show(names) => {
      @has_shown = true
      return @show("at line {@line}", names)
    }
  }

  []
}

fn Replay.declare(edit self, declaration: Declaration, take names: List<Text>)
    fails Mistake | Refusal {
  if @has_started {
    fail @mistake("{declaration.subject} have to come before the first piece or effect")
  }

  var rules = @board.rules
  match declaration {
    :layers => rules.layers.append(names)
    :numbers => rules.numbers.append(names)
    :words => rules.words.append(names)
    :events => rules.events.append(names)
  }

  @board = Board(rules)
}

fn Replay.set_base(edit self, name: Str, settings: [Setting]) fails Refusal {
  for Setting { attribute, value } in settings {
    match value {
      :number(number) => @board.set_number(name, attribute, number)
      :words(words) => @board.set_words(name, attribute, words)
    }
  }
}

fn describe_endings(line: Int, effects: [Text]) -> List<Text> {
  effects.map(effect => "at line {line}: {effect} ended")
}

// With no names, this shows every piece.
fn Replay.show(self, heading: Str, names: [Text]) -> List<Text> fails Mistake {
  for name in names {
    if not @board.base.has(name) { fail @mistake("{Refusal.unknown(:piece, name)}") }
  }

  resolution = @board.resolve() catch Unresolvable(e) { fail @mistake("{e}") }
  pieces = if names.is_empty() { Set.of(@board.base.keys()) } else { Set.of(names) }
  var lines: List<Text> = [heading]
  lines.append(explain.explain(@board, resolution, pieces))
  lines
}

fn Replay.mistake(self, take message: Text) -> Mistake { Mistake { line: @line, message } }
