// What the workshop's screen shows, and what each key does there.
import extra/term_ui as ui
import ./design_file { SaveFailure }
import ./help
import ./ink
import ./name_form { Form }
import ./tries { Try }
import ./view
import ./workshop { Risk, Workshop }
import ./workshop_keys { Command }
import ./workshop_page

type Mode = painting | typing(Form) | trying

// The file is looked at once, as q is pressed, and not at each redraw.
type Question = quit(has_lost_its_save: Bool) | save(Risk)

// The workshop, and what's on the screen around it.
pub type Bench {
  pub readonly shop: Workshop,
  mode: Mode = :painting,

  // The try that's on the screen, or else the last one that was. Until then it's a fresh one.
  latest_try: Try,

  // What came of the last key. It has one row.
  notice: Text = "",

  shows_help: Bool = false,
  asks: Question? = none,
}

pub fn Bench.new(contents: [u8]?) -> Bench {
  shop = Workshop.new(contents)
  notice = if shop.origin == :opened_with_false_solution {
    "The file's solution doesn't win, so it's dropped."
  } else {
    ""
  }

  Bench { latest_try: Try.new(shop), shop, notice }
}

// This runs again after every key or timer, so the state changes only inside a handler.
pub fn show(edit bench: Bench, path: Path, has_color: Bool = true) {
  ui.with_size((columns, rows) => {
    if bench.asks is none { handle_quit(edit bench, path) } else { handle_answer(edit bench, path) }

    if view.is_too_small(columns, rows) { return ui.text(question(bench) else view.plea_for_room) }

    if bench.asks is none {
      if ui.is_pressed(:char('?')) { bench.shows_help = true }
      match bench.mode {
        :painting => if workshop_keys.pressed_command() is some(command) {
          bench.carry_out(command, path)
        }
        :typing(_) => {}  // The form's fields take the keys.
        :trying => handle_try(edit bench, path)
      }
    }

    quiet = ink.quiet(has_color)
    view.draw_centered(columns, rows, beat => if bench.mode is :trying {
      bench.latest_try.page(bench.shop.draft, question(bench), beat, quiet)
    } else {
      captions = workshop_page.Captions {
        notice: bench.notice,
        is_typing: bench.mode is :typing(_),
        question: question(bench),
      }

      workshop_page.draw(bench.shop, captions, beat, quiet)
    })

    if edit bench.mode is :typing(form) and name_form.show(edit form) is some(choice) {
      bench.finish_typing(form, choice)
    }

    // The help would dim the question, so it steps aside until that's answered.
    if bench.shows_help and bench.asks is none { help_dialog(edit bench, path, has_color) }
  })
}

fn handle_quit(edit bench: Bench, path: Path) {
  if ui.is_pressed(:char('q')) { bench.asks = :quit(bench.shop.has_lost_its_save(path)) }
}

fn handle_answer(edit bench: Bench, path: Path) {
  is_yes = view.answer() else return
  asked = bench.asks.take() else return
  if not is_yes { return }

  match asked {
    :quit(_) => ui.quit()
    :save(risk) => save(edit bench, path, accepted: risk)
  }
}

// A dialog takes every key, so nothing changes behind it.
fn help_dialog(edit bench: Bench, path: Path, has_color: Bool) {
  is_trying = bench.mode is :trying
  ui.dialog(
    "help",
    if is_trying { "How to play" } else { "The workshop" },
    width: :fixed(72),
    () => {
      if is_trying { help.show(hollow_count: 1, has_color) } else { help.show_workshop(has_color) }
      if ui.is_pressed(:escape) or ui.is_pressed(:char('?')) { bench.shows_help = false }
      handle_quit(edit bench, path)
    },
  )
}

// Each command clears the last one's notice.
fn Bench.carry_out(edit self, command: Command, path: Path) {
  @notice = ""
  match command {
    :move_cursor(direction) => @shop.move_cursor(direction)
    :paint(mark) => @shop.paint(mark) catch refusal { @notice = refusal.message }
    :add_body(units) => @shop.add_body(units) catch refusal { @notice = refusal.message }
    :type_name => @mode = :typing(Form.of(@shop.draft))
    :start_try => start_try(edit self)
    :undo => @shop.undo()
    :save => save(edit self, path)
  }
}

// Words that are refused stay in the form, to be mended.
fn Bench.finish_typing(edit self, form: Form, choice: name_form.Choice) {
  if choice == :accept {
    @shop.rename(form.name, form.hint) catch refusal {
      @notice = refusal.message
      return
    }
  }

  (@mode, @notice) = (:painting, "")
}

fn start_try(edit bench: Bench) {
  if bench.shop.preview.flaw is not none {
    bench.notice = "It can't be tried until that flaw is mended."
    return
  }

  if not bench.latest_try.can_go_on(bench.shop) { bench.latest_try = Try.new(bench.shop) }
  bench.mode = :trying
}

fn handle_try(edit bench: Bench, path: Path) {
  bench.latest_try.handle_play(edit bench.shop)
  if bench.latest_try.is_leave_pressed() { bench.mode = :painting }
  if workshop_keys.is_save_pressed() {
    bench.mode = :painting
    save(edit bench, path)
  }
}

fn save(edit bench: Bench, path: Path, accepted: Risk? = none) {
  bench.notice = "Saved."
  bench.shop.save(path, accepted) catch e {
    match e {
      Risk(risk) => (bench.asks, bench.notice) = (:save(risk), "")
      SaveFailure(failure) => bench.notice = if failure.may_be_replaced {
        "Written, but the disk may not keep it: {failure.reason}"
      } else {
        "Couldn't save: {failure.reason}"
      }
    }
  }
}

fn question(bench: Bench) -> Text? {
  match try bench.asks {
    :save(risk) => risk.question
    :quit(has_lost_its_save) => {
      loss = if has_lost_its_save { "Your changes" } else { loss_in(bench) }
      "Quit? {loss} would be lost. Press y to quit, or any other key to stay."
    }
  }
}

fn loss_in(bench: Bench) -> Text {
  has_typed = bench.mode is :typing(form) and form != Form.of(bench.shop.draft)
  if has_typed or bench.shop.has_unsaved_changes() { return "Your changes" }

  if bench.latest_try.has_turns_to_lose(bench.shop) { "Your try" } else { "Nothing" }
}
