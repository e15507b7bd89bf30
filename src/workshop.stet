// A hollow that's being made, and the changes to it that can be taken back.
import ./design { Body, Design, Hint, Layout, Marks, Moves, Name }
import ./design_file
import ./design_text
import ./flaws { Flaw }
import ./game { Action, Game }
import ./grid { Direction, Spot }
import ./hollow { Mark }
import ./hollows
import ./known_file { KnownFile, Risk }
import ./vetting

// A change that would make the file malformed.
pub table Refusal | message: Str {
  covers_home     | "That's home. Move it somewhere else first, with H."
  covers_moss     | "That's the moss. Move it somewhere else first, with M."
  many_flakes     | design.flake_rule
  bad_body        | design.body_rule
  bad_name        | design.name_rule
  bad_hint        | design.hint_rule
}

// A layout as play would start it. That takes 40 turns to work out, so it's kept between changes.
pub data Preview { start: Game, flaw: Flaw? }

fn preview_of(layout: Layout) -> Preview {
  start = Game.new(layout.hollow())
  Preview { flaw: flaws.first_in(start), start }
}

spec fn any_solution_wins(made: Design) -> Bool {
  moves = made.solution else return true
  vetting.fault_in(made.layout.hollow(), moves) is none
}

pub type Workshop {
  pub readonly draft: Design,
  pub readonly preview: Preview,
  pub readonly cursor: Spot,
  pub readonly file: KnownFile,

  // These are shared, since the whole Workshop is copied at every key.
  past: List<Frozen<Design>> = [],
}
  // Any solution wins, and so does any that undo could bring back.
  claim any_solution_wins(@draft)
  claim every earlier in @past { any_solution_wins(earlier.value) }

  // The preview is never stale.
  claim @preview.start == Game.new(@draft.layout.hollow())
  claim @preview.flaw == flaws.first_in(@preview.start)

fn new_hollow() -> Design {
  Design { name: "New Hollow", layout: Layout.of(hollows.all[0]) }
}

fn has_false_solution(made: Design) -> Bool {
  made.solution is some(moves) and vetting.fault_in(made.layout.hollow(), moves) is not none
}

// Opens a file's bytes, or starts a new hollow. A solution that doesn't win is dropped.
pub fn Workshop.new(contents: [u8]?) -> Workshop {
  opened = if contents is some(bytes) { design_text.parse(bytes) } else { new_hollow() }
  is_false = has_false_solution(opened)
  draft = if is_false { Design { ..opened, solution: none } } else { opened }
  file = KnownFile.opened(contents, saved: draft, has_false_solution: is_false)
  preview = preview_of(draft.layout)
  Workshop { draft, file, cursor: preview.start.position, preview }
}

pub fn Workshop.has_unsaved_changes(self) -> Bool { @file.saved != @draft }

// If there's a risk that the maker hasn't accepted, it fails with that, and writes nothing.
pub fn Workshop.save(edit self, path: Path, accepted: Risk?) {
  claim before design_file.save(_, text, _) { text == design_text.write(old @draft).bytes }
  claim @draft == old @draft

  // Without a yes, it writes only where it has just found no file, or the one that it knows.
  claim before design_file.save(_, _, _) {
    last design_file.look(_) returned found
      and (accepted == :changed_file or found == :missing or found == old @file.contents)
  }

  // Nor does it put a hollow with no solution in place of a file whose solution was dropped.
  claim before design_file.save(_, _, _) {
    if accepted is none and old @file.has_false_solution and old @draft.solution is none {
      last design_file.look(_) returned :missing
    }
  }

  claim if fails Risk(_) { design_file.save never called and identical(self, old self) }
  claim if succeeds {
    @file.contents is :bytes(known) and known == design_text.write(@draft).bytes
  }

  claim if succeeds { @file.was_written_here and not @file.has_false_solution }
  claim if succeeds { design_file.save returned _ and not @has_unsaved_changes() }
  claim if fails and (old self).has_unsaved_changes() { @has_unsaved_changes() }

  found = design_file.look(path)
  if @file.risk_of_saving(@draft, found, accepted) is some(risk) { fail risk }

  text = design_text.write(@draft)
  design_file.save(path, text, before: found) catch failure {
    if failure.may_be_replaced { @file = KnownFile.written(text, saved: none) }
    fail failure
  }

  @file = KnownFile.written(text, saved: @draft)
}

pub fn Workshop.move_cursor(edit self, direction: Direction) {
  if @cursor.toward(direction) is some(spot) { @cursor = spot }
}

// If the design changed, the one before it is there for undo.
spec fn is_undoable(before: Workshop, after: Workshop) -> Bool {
  after.past
    == if after.draft == before.draft {
      before.past
    } else {
      before.past + [Frozen.of(before.draft)]
    }
}

fn Workshop.change_to(edit self, take next: Design) {
  proved require any_solution_wins(next)

  if next == @draft { return }

  @past.push(Frozen.of(@draft))
  (@preview, @draft) = (preview_of(next.layout), next)
}

fn Workshop.change_layout(edit self, layout: Layout) {
  if layout != @draft.layout { @change_to(Design { ..@draft, layout, solution: none }) }
}

// Puts this mark at the cursor. There's only one home and one moss, so those are moved there.
pub fn Workshop.paint(edit self, mark: Mark) {
  claim if fails { identical(self, old self) }
  claim if succeeds { @draft.layout.marks[@cursor.index()] == mark }
  claim if @draft.layout != old @draft.layout { @draft.solution is none }
  claim is_undoable(old self, self)

  var marks: [Mark; grid.spot_count] = @draft.layout.marks
  covered = marks[@cursor.index()]
  if covered == mark { return }
  if covered == :home { fail Refusal.covers_home }
  if covered == :moss { fail Refusal.covers_moss }

  if mark is :home | :moss and marks.find(mark) is some(at) { marks[at] = :wood }
  marks[@cursor.index()] = mark
  painted = Marks.of(marks) else fail Refusal.many_flakes
  @change_layout(Layout { ..@draft.layout, marks: painted })
}

pub fn Workshop.add_body(edit self, units: Int) {
  claim succeeds == (1 <= old @draft.layout.body + units <= 999)
  claim if fails { identical(self, old self) }
  claim if succeeds { @draft.layout.body == old @draft.layout.body + units }
  claim if @draft.layout != old @draft.layout { @draft.solution is none }
  claim is_undoable(old self, self)

  body = Body.of(@draft.layout.body + units) else fail Refusal.bad_body
  @change_layout(Layout { ..@draft.layout, body })
}

pub fn Workshop.rename(edit self, typed_name: Text, typed_hint: Text) {
  claim if fails { identical(self, old self) }
  claim @draft.layout == old @draft.layout and @draft.solution == old @draft.solution
  claim is_undoable(old self, self)

  name = Name.of(typed_name) else fail Refusal.bad_name
  hint = Hint.of(typed_hint) else fail Refusal.bad_hint
  @change_to(Design { ..@draft, name, hint })
}

// A win becomes the solution if a file can hold it, and it's shorter than any that's kept.
pub fn Workshop.keep_win(edit self, moves: [Action]) {
  require vetting.fault_in(@draft.layout.hollow(), moves) is none
  claim if moves.size <= 1000
      and not (old @draft.solution is some(kept) and kept.size <= moves.size) {
    @draft.solution is some(now) and now == moves
  } else {
    @draft == old @draft
  }

  claim is_undoable(old self, self)

  solution = Moves.of(copy moves) else return
  if @draft.solution is some(kept) and kept.size <= solution.size { return }
  @change_to(Design { ..@draft, solution })
}

pub fn Workshop.undo(edit self) {
  claim if (old @past).last() is some(latest) {
    @draft == latest.value and @past + [latest] == old @past
  } else {
    identical(self, old self)
  }

  earlier = @past.pop() else return
  (@preview, @draft) = (preview_of(earlier.layout), earlier.value)
}
