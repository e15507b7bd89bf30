// The workshop's screen: which part of it takes a key, and what it asks and says.
import extra/term_ui as ui
import extra/tui { Frame, Style }
import ./controls
import ./design_file { SaveFailure }
import ./help
import ./ink
import ./known_file { Risk }
import ./name_form { Form }
import ./screen
import ./tries { Try }
import ./workshop { Workshop }
import ./workshop_keys { Command }
import ./workshop_page { Captions }

type Mode = painting | typing(Form) | trying

// What quitting would lose.
table Loss  | words: Str {
  changes   | "Your changes"
  try_turns | "Your try"
  nothing   | "Nothing"
}

// Nothing changes while a question is showing, so what it says is worked out once, as it's asked.
type Question = quit(Loss) | save(Risk)

// The workshop, and what's on the screen around it.
pub type Bench {
  pub readonly shop: Workshop,
  mode: Mode = :painting,

  // The try that's on the screen, or else the last one that was. Until then it's a fresh one.
  latest_try: Try,

  // What came of the last key. It has one row.
  notice: Text = "",

  shows_help: Bool = false,
  asks: Question? = none,
}

pub fn Bench.new(contents: [u8]?) -> Bench {
  shop = Workshop.new(contents)
  notice = if shop.file.has_false_solution {
    "The file's solution doesn't win, so it's dropped."
  } else {
    ""
  }

  Bench { latest_try: Try.new(shop), shop, notice }
}

// This runs again after every key or timer, so the state changes only inside a handler.
pub fn show(edit bench: Bench, path: Path, has_color: Bool = true) {
  ui.with_size((columns, rows) => {
    if bench.asks is some(question) {
      bench.handle_answer(question, path)
    } else if ui.is_pressed(:char('q')) {
      bench.ask_to_quit(path)
    }

    if screen.is_too_small(columns, rows) {
      return ui.text(bench.asks?.text() else screen.plea_for_room)
    }

    if bench.asks is none { bench.handle_keys(path) }
    screen.draw_centered(columns, rows, beat => bench.page(beat, ink.quiet(has_color)))
    if edit bench.mode is :typing(form) and name_form.show(edit form) is some(choice) {
      bench.finish_typing(form, choice)
    }

    // The help would dim the question, so it steps aside until that's answered.
    if bench.shows_help and bench.asks is none { bench.show_help(path, has_color) }
  })
}

fn Bench.page(self, beat: Size, quiet: Style) -> Frame {
  question = @asks?.text()
  if @mode == :trying { return @latest_try.page(@shop.draft, question, beat, quiet) }

  captions = Captions { notice: @notice, is_typing: @mode is :typing(_), question }
  workshop_page.draw(@shop, captions, beat, quiet)
}

fn Bench.show_help(edit self, path: Path, has_color: Bool) {
  topic: help.Topic = if @mode == :trying { :play(hollow_count: 1) } else { :workshop }
  choice = help.show(topic, has_color) else return
  match choice {
    :close => @shows_help = false
    :quit => @ask_to_quit(path)
  }
}

fn Bench.handle_keys(edit self, path: Path) {
  if ui.is_pressed(:char('?')) { @shows_help = true }
  match @mode {
    :painting => if workshop_keys.pressed_command() is some(command) { @carry_out(command, path) }
    :typing(_) => {}  // The form takes the keys.
    :trying => @handle_try(path)
  }
}

// Each command clears the last one's notice.
fn Bench.carry_out(edit self, command: Command, path: Path) {
  @notice = ""
  match command {
    :move_cursor(direction) => @shop.move_cursor(direction)
    :paint(mark) => @shop.paint(mark) catch refusal { @notice = refusal.message }
    :add_body(units) => @shop.add_body(units) catch refusal { @notice = refusal.message }
    :type_name => @mode = :typing(Form.of(@shop.draft))
    :start_try => @start_try()
    :undo => @shop.undo()
    :save => @save(path)
  }
}

// Words that are refused stay in the form, to be mended.
fn Bench.finish_typing(edit self, form: Form, choice: name_form.Choice) {
  if choice == :accept {
    @shop.rename(form.name, form.hint) catch refusal {
      @notice = refusal.message
      return
    }
  }

  (@mode, @notice) = (:painting, "")
}

fn Bench.start_try(edit self) {
  if @shop.preview.flaw is not none {
    @notice = "It can't be tried until that flaw is mended."
    return
  }

  if not @latest_try.can_go_on(@shop) { @latest_try = Try.new(@shop) }
  @mode = :trying
}

fn Bench.handle_try(edit self, path: Path) {
  @latest_try.handle_play(edit @shop)
  if @latest_try.is_leave_pressed() { @mode = :painting }
  if workshop_keys.is_save_pressed() {
    @mode = :painting
    @save(path)
  }
}

fn Bench.save(edit self, path: Path, accepted: Risk? = none) {
  @shop.save(path, accepted) catch e {
    match e {
      Risk(risk) => (@asks, @notice) = (:save(risk), "")
      SaveFailure(failure) => @notice = failure.message()
    }

    return
  }

  @notice = "Saved."
}

fn Bench.ask_to_quit(edit self, path: Path) { @asks = :quit(@loss(path)) }

fn Bench.loss(self, path: Path) -> Loss {
  has_typed = @mode is :typing(form) and form != Form.of(@shop.draft)
  if has_typed or @shop.has_unsaved_changes() { return :changes }
  if @shop.file.has_lost_its_save(path) { return :changes }
  if @latest_try.has_turns_to_lose(@shop) { :try_turns } else { :nothing }
}

fn Question.text(self) -> Text {
  match self {
    :quit(loss) => "Quit? {loss.words} would be lost. Press y to quit, or any other key to stay."
    :save(risk) => risk.question
  }
}

fn Bench.handle_answer(edit self, question: Question, path: Path) {
  is_yes = controls.answer() else return
  @asks = none
  if not is_yes { return }

  match question {
    :quit(_) => ui.quit()
    :save(risk) => @save(path, accepted: risk)
  }
}
