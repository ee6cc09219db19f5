// What a forecast is asked: whether some change at the end of a path may earn a target.
import ../../json/change { Change }
import ../../json/path { Path, Step }
import ../../judging/outcome { Outcome }
import ./chances { Chances, Target, known, unsure }
import ./replacements { Replacements }

// One change, or else replacing the value with any of several others, or with anything at all.
pub type Subject = one(read Change) | one_of(read Replacements) | anything

pub type Question {
  pub readonly target: Target,
  pub readonly path: read Path,
  pub readonly subject: Subject,
  last_step: Step?,
}

pub fn Question.new(target: Target, path: Path, subject: Subject) -> Question {
  last_step = if subject is :one(change) { change.last_step(path) } else { none }
  Question { target, path, subject, last_step }
}

// Returns how many steps lead to the place that's changed.
pub fn Question.step_count(self) -> Size {
  @path.steps.size + if @last_step is none { 0 } else { 1 }
}

pub fn Question.step(self, depth: Size) -> read Step {
  if depth == @path.steps.size and @last_step is some(step) { step } else { @path.steps[depth] }
}

// Returns whether the object at this depth has the field, once it's been changed.
pub fn Question.has_field(self, name: Str, depth: Size) -> Bool {
  step = @step(depth)
  if not step.key.is_field(name) { return step.container.get(name) is not none }
  depth < @path.steps.size or @subject is not :one(:remove_field(_))
}

// Returns what may come of judging each of the changes that the question is about.
pub fn Question.for_each_change(self, judge: fn(Change) -> Outcome) -> Chances {
  match @subject {
    :one(change) => known(judge(change), @target)
    :one_of(values) => {
      var total = chances.impossible
      for new in values.all { total = total.either(known(judge(:replace(new)), @target)) }
      total
    }
    :anything => unsure(false)
  }
}
