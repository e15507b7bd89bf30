// A hollow that's being made, and the changes to it that can be taken back.
import system { FsError }
import ./design { Body, Design, Hint, Layout, Mark, Marks, Moves, Name }
import ./design_file
import ./flaws { Flaw }
import ./game { Action, Game }
import ./grid { Direction, Spot }
import ./hollows
import ./vetting

// A change that would make the file malformed.
pub table Refusal | message: Str {
  covers_home     | "That's home. Move it somewhere else first, with H."
  covers_moss     | "That's the moss. Move it somewhere else first, with M."
  many_flakes     | design.flake_rule
  bad_body        | design.body_rule
  bad_name        | design.name_rule
  bad_hint        | design.hint_rule
}

pub data SaveFailure { reason: FsError, is_replaced: Bool }

// A layout as play would start it. That takes 40 turns to work out, so it's kept between changes.
pub data Preview { start: Game, flaw: Flaw? }

fn preview_of(layout: Layout) -> Preview {
  start = Game.new(layout.hollow())
  Preview { flaw: flaws.first_in(start), start }
}

pub type Workshop {
  pub readonly draft: Design,
  pub readonly preview: Preview,
  pub readonly cursor: Spot,

  // The design as it was opened or last saved, or none if the file can't be counted on.
  saved: Design?,

  // These are shared, since the whole Workshop is copied at every key.
  past: List<Frozen<Design>> = [],
}

pub fn new_hollow() -> Design {
  Design { name: "New Hollow", layout: Layout.of(hollows.all[0]) }
}

fn has_false_solution(made: Design) -> Bool {
  made.solution is some(moves) and vetting.fault_in(made.layout.hollow(), moves) is not none
}

// A solution that doesn't win is dropped.
pub fn Workshop.new(opened: Design) -> Workshop {
  draft = if has_false_solution(opened) { Design { ..opened, solution: none } } else { opened }
  preview = preview_of(draft.layout)
  Workshop { draft, saved: draft, cursor: preview.start.position, preview }
}

pub fn Workshop.has_unsaved_changes(self) -> Bool { @saved != @draft }

pub fn Workshop.save(edit self, path: Path) {
  design_file.save(path, @draft) catch e {
    // A disk can fail after the file is replaced, but before that's safe from a power cut.
    is_replaced = (@has_unsaved_changes() and design_file.read(path) == @draft) catch _ { false }
    if is_replaced { @saved = none }
    fail SaveFailure { reason: e.reason, is_replaced }
  }

  @saved = @draft
}

pub fn Workshop.move_cursor(edit self, direction: Direction) {
  if @cursor.toward(direction) is some(spot) { @cursor = spot }
}

fn Workshop.change_to(edit self, take next: Design) {
  if next == @draft { return }

  @past.push(Frozen.of(@draft))
  (@preview, @draft) = (preview_of(next.layout), next)
}

fn Workshop.change_layout(edit self, layout: Layout) {
  if layout != @draft.layout { @change_to(Design { ..@draft, layout, solution: none }) }
}

// Puts this mark at the cursor. There's only one home and one moss, so those are moved there.
pub fn Workshop.paint(edit self, mark: Mark) {
  var marks: [Mark; grid.spot_count] = @draft.layout.marks
  covered = marks[@cursor.index()]
  if covered == mark { return }
  if covered == :home { fail Refusal.covers_home }
  if covered == :moss { fail Refusal.covers_moss }

  if mark is :home | :moss and marks.find(mark) is some(at) { marks[at] = :wood }
  marks[@cursor.index()] = mark
  painted = Marks.of(marks) else fail Refusal.many_flakes
  @change_layout(Layout { ..@draft.layout, marks: painted })
}

pub fn Workshop.add_body(edit self, units: Int) {
  body = Body.of(@draft.layout.body + units) else fail Refusal.bad_body
  @change_layout(Layout { ..@draft.layout, body })
}

pub fn Workshop.rename(edit self, typed_name: Text, typed_hint: Text) {
  name = Name.of(typed_name) else fail Refusal.bad_name
  hint = Hint.of(typed_hint) else fail Refusal.bad_hint
  @change_to(Design { ..@draft, name, hint })
}

// A win becomes the solution if a file can hold it, and it's shorter than any that's kept.
pub fn Workshop.keep_win(edit self, moves: [Action]) {
  require vetting.fault_in(@draft.layout.hollow(), moves) is none

  solution = Moves.of(copy moves) else return
  if @draft.solution is some(kept) and kept.size <= solution.size { return }
  @change_to(Design { ..@draft, solution })
}

pub fn Workshop.undo(edit self) {
  earlier = @past.pop() else return
  (@preview, @draft) = (preview_of(earlier.layout), earlier.value)
}
