// Puts a resolution into words.
import layers { Board, Piece, Resolution, Step, Wait }

// Returns indented lines with the pieces' base values, each effect's turn, and the result. Every
// effect is listed, since one that leaves these pieces alone may explain another's wait.
pub fn explain(board: Board, resolution: Resolution, pieces: Set<Text>) -> List<Text> {
  var lines: List<Text> = ["  base"]
  for name in pieces { lines.push("    {describe_piece(board.base[name])}") }

  for layer in resolution.layers {
    if not layer.steps.is_empty() { lines.push("  layer {layer.name}") }
    for step in layer.steps {
      lines.push("    {describe_effect(step)}")
      for detail in describe_step(step, pieces) { lines.push("      {detail}") }
    }
  }

  lines.push("  result")
  for name in pieces { lines.push("    {describe_piece(resolution.pieces[name])}") }
  lines
}

fn describe_piece(piece: Piece) -> Text {
  if piece.attributes.is_empty() { return piece.name }
  values = piece.attributes.map((attribute, value) => "{attribute} = {value}")
  "{piece.name}: {values.join(", ")}"
}

fn describe_effect(step: Step) -> Text {
  var parts = List<Text>()
  if step.group is some(group) { parts.push("as {group}") }
  if step.source is some(source) { parts.push("from {source}") }
  if step.duration is some(left) { parts.push("for {left.count} {left.event}") }
  if parts.is_empty() { step.effect } else { "{step.effect} ({parts.join(", ")})" }
}

fn describe_step(step: Step, pieces: Set<Text>) -> List<Text> {
  var lines = step.waits.map(wait => describe_wait(step.effect, wait))
  for mates in step.loops {
    lines.push("is in a loop with {mates.join(", ")}, so they go oldest first")
  }

  changes = step.changes.filter(change => pieces.has(change.piece))
  for change in changes {
    lines.push("{change.piece}: {change.attribute} {change.before} -> {change.after}")
  }

  if step.is_off {
    lines.push("is off, since its condition doesn't hold")
  } else if changes.is_empty() {
    lines.push(
      if step.changes.is_empty() { "changes nothing" } else { "changes only other pieces" }
    )
  }

  lines
}

fn describe_wait(effect: Str, wait: Wait) -> Text {
  waiter = if wait.waiter == effect { "it" } else { "{wait.waiter} (in its loop)" }
  reason = match wait.reason {
    :changes_targets(piece) => "would change whether {waiter} applies to {piece}"
    :changes_amount(attribute) => "would change what {waiter} does to {attribute}"
    :older_in_loop =>
      "is older, and shares a loop with {if wait.waiter == effect { "it" } else { wait.waiter }}"
  }

  "waited for {wait.awaited}, which {reason}"
}
