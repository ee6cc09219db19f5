// One valid document's turn to be changed, at each of its values.
import ../json/change { Change }
import ../json/path { Path }
import ../json/source { Source }
import ../json/value { Document }
import ../judging/evaluator
import ../rules/schema { NodeId, Schema }
import ./findings { Candidate, Findings, Trial }
import ./screening/screen { Screen }

// The path leads to the value that's being changed.
pub type Turn {
  rules: read Schema,
  pub readonly candidate: read Candidate,
  pub readonly source: read Source,
  pub readonly path: Path,
  pub screen: Screen,
}

// The subschemas that are applied to a value. The direct ones come from its object or array, or are
// the root. `all` also has those that they apply to the same value.
pub data Applied { direct: [NodeId], all: [NodeId] }

// Visits each value that a subschema is applied to, and then the values inside it.
pub fn walk(rules: Schema, candidate: Candidate, visit: fn(edit Turn, Applied)) {
  source = Source.parse(candidate.text) catch _ { panic("it has been judged") }
  var turn = Turn {
    rules,
    candidate,
    source,
    path: Path.new(source.document.root),
    screen: Screen.new(rules, source.document),
  }

  turn.walk_from([schema.root], visit)
}

// allow(may-not-terminate): each call goes into a part of a value, whose nesting is limited.
fn Turn.walk_from(edit self, direct: [NodeId], visit: fn(edit Turn, Applied)) {
  all = @screen.forecast.probe.applied_to(direct, @path.end)
  visit(edit self, Applied { direct, all })

  inside = @screen.forecast.probe.applied_inside(all, @path.end)
  for at, subschemas in inside {
    if subschemas.is_empty() { continue }

    @path.enter(at)
    @walk_from(subschemas, visit)
    @path.leave()
  }
}

// Makes a change at the end of the path, and judges the result. Returns none if it's too long.
pub fn Turn.trial(self, change: Change) -> Trial? {
  text = @source.changed(@path.end, change)
  if text.size > @candidate.max_size { return none }

  // A change can take a document past what can be judged, as by nesting it too deep.
  judged = evaluator.evaluate(@rules, Document.parse(text)) catch _ { return none }
  var changed = @candidate.changed
  changed.push_unique(change.pointer(@path))
  Trial {
    candidate: Candidate {
      starter: @candidate.starter,
      text,
      changed,
      max_size: @candidate.max_size,
    },
    judged,
  }
}

// Does what `Findings.offer` does, and lets the screen forget the goals that it fills.
pub fn Turn.offer(edit self, edit findings: Findings, trial: Trial) -> Bool {
  is_kept = findings.offer(trial)
  if is_kept { @screen.forget(trial.judged.goals) }
  is_kept
}
