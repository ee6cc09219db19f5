// How reports, suggestions and refusals are printed.
part of untested

Report is Shown {
  fn text(self) -> Text {
    documents = (@valid_count + @invalid_count).with_noun("document", "documents")
    share = "{@covered.size} of {@covered.size + @uncovered.size} goals"
    var lines: List<Text> = ["Covered {share}, with {documents} ({@invalid_count} invalid)."]
    if not @uncovered.is_empty() { lines.push("Uncovered:") }
    for missed in @uncovered { lines.push("  {missed}") }
    if not @keep.is_empty() { lines.push("Worth keeping:") }
    for kept in @keep { lines.push("  {kept}") }
    lines.join("\n")
  }
}

Keeper is Shown {
  fn text(self) -> Text {
    goals = @needed_for.size.with_noun("goal", "goals")
    mark = if @is_marked { ", already a test" } else { "" }
    "{@name}: {verdict(@is_valid)}, needed for {goals}{mark}"
  }
}

Advice is Shown {
  fn text(self) -> Text {
    count = @suggestions.size.with_noun("document", "documents")
    var lines: List<Text> = [
      "Suggested {count}, leaving {@unfilled.size.with_noun("goal", "goals")} unfilled.",
    ]
    for suggestion in @suggestions { lines.push("{suggestion}") }
    if not @unfilled.is_empty() { lines.push("Unfilled:") }
    for missed in @unfilled { lines.push("  {missed}") }
    lines.join("\n")
  }
}

Suggestion is Shown {
  fn text(self) -> Text {
    places = @changed.map(pointer => if pointer.is_empty() { "the top" } else { pointer[..] })
    origin = if places.is_empty() { "unchanged" } else { "changed at {places.join(", then ")}" }
    var lines: List<Text> = ["From {@starter}, {origin}: {verdict(@is_valid)}"]
    for line in @text.trim().lines() { lines.push("  {line}") }
    for needed in @needed_for { lines.push("  for {needed}") }
    lines.join("\n")
  }
}

fn verdict(is_valid: Bool) -> Str {
  if is_valid { "valid" } else { "invalid" }
}

BadDocument is Shown {
  fn text(self) -> Text { "can't read the document: {@reason}" }
}

BadStarter is Shown {
  fn text(self) -> Text { "can't read the starter {@name}: {@reason}" }
}
