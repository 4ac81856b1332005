// soundout LESSONS STORY
//
// Edits a story on the terminal, and marks the words that a child couldn't yet sound out.
import cli
import file_changes
import io
import screen_io { ScreenIo }
import sockets
import system
import terminal
import unix
import extra/term_ui as ui
import ./app { App }
import ./course { Course, LessonNumber }
import ./draft { Draft }
import ./entries { BadLine }
import ./failure { Failure }
import ./last_save { save_or_rescue }
import ./rescue
import ./saving { Saving }
import ./saving_view
import ./story
import ./story_file { StoryFile }
import ./view

// Edits STORY, and marks each word that a child couldn't yet sound out with what LESSONS teaches.
data Options {
  lessons: cli.File,      // the lesson sequence
  story: cli.File,        // the story, which needn't exist yet
  lesson: LessonNumber?,  // the last lesson taught, in place of the one saved with the story
  words: cli.File?,       // any text, whose words may be suggested too
}

Options is cli.Cli {
  lessons as "LESSONS", story as "STORY", lesson as "-l --lesson N", words as "--words FILE"
}

// Nothing else writes to a file.
claim never uses files except [files.read, StoryFile.save, rescue.keep]
claim never uses StoryFile.save except [saving_view.show, save_or_rescue]
claim never uses rescue.keep except [StoryFile.keep_theirs, save_or_rescue]
claim never uses StoryFile.keep_theirs except [saving_view.show]

// How long the screen has to close after a signal such as SIGTERM. A frozen terminal holds that up,
// and any limit would then end the program before the story is saved.
const time_to_stop = forever

type State { app: App, saving: Saving, notice: Text? }

fn mistake_in(file: cli.File, bad: BadLine) -> Failure {
  Failure { message: "{file}, line {bad.line_number}: {system.unquoted_line(bad.message)}" }
}

fn read_text(file: cli.File) -> Text {
  io.read_text(file.path()) catch e { fail Failure { message: "{e}" } }
}

fn load_course(options: Options) -> Course {
  text = read_text(options.lessons)
  var loaded = course.parse(text.trim_prefix("\u{feff}")) catch bad {
    fail mistake_in(options.lessons, bad)
  }

  if options.words is some(file) { loaded.add_vocabulary(read_text(file)) }
  loaded
}

fn load_draft(options: Options, contents: Str) -> Draft {
  loaded_course = load_course(options)
  var loaded = story.parse(contents) catch bad { fail mistake_in(options.story, bad) }
  if options.lesson is some(lesson) { loaded.lesson = lesson }
  (lesson, last) = (loaded.lesson, loaded_course.lessons.size)
  Draft.of(loaded_course, loaded) else fail Failure {
    message: "there's no lesson {lesson}, so choose one from 1 to {last} with --lesson",
  }
}

// Takes over the terminal, runs the view until it ends, and then puts the terminal back. It also
// returns any signal that stopped it.
fn run_on_screen(edit state: State) -> (ui.Ending, unix.SignalKind?) {
  // The mouse is left to the terminal, so that the author can select and copy text with it.
  options = ui.Options { uses_mouse: false, theme: view.theme }
  terminal.full_screen(time_to_stop, screen => with ScreenIo = screen.io() {
    ui.run(edit state, options, (edit current, edit provider) => with ui.View = edit provider {
      view.show_notice(edit current.notice)
      view.show(edit current.app, current.saving.title(current.app.draft.story))
      saving_view.show(edit current.saving, current.app.draft.story)
    })
  }) catch e {
    fail Failure { message: "can't use the terminal: {e}" }
  }
}

fn load(options: Options) -> State {
  path = options.story.path()
  found = file_changes.snapshot(path) catch e { fail Failure { message: "{e}" } }
  is_same = io.is_same_file(options.lessons.path(), path) catch e {
    fail Failure { message: "{e}" }
  }

  if is_same {
    fail Failure { message: "the lessons and the story have to be different files" }
  }

  contents = if found.bytes is some(bytes) {
    bytes.utf8() else fail Failure { message: "{options.story} isn't UTF-8 text" }
  } else {
    ""
  }

  loaded = load_draft(options, contents)
  State {
    saving: Saving.new(
      path,
      file_name(options.story.text()),
      StoryFile.new(found.bytes, loaded.story),
    ),
    app: App.new(loaded),
    notice: rescue.notice(),
  }
}

// A whole path could push the word "saved" off the story's title.
fn file_name(path: Str) -> Str { path.cut_last('/').1 else path }

// The story is saved however the editing ended, even if the terminal has gone.
fn run(edit state: State) -> ui.Ending {
  claim not run_on_screen called or save_or_rescue called
  claim before run_on_screen(_) { save_or_rescue never called }

  // A signal's exit code doesn't hide that the story wasn't saved.
  claim before Signals.exit_with_signal(_) { save_or_rescue returned _ }

  (how_it_ended, received) = run_on_screen(edit state) catch problem {
    save_or_rescue(state.saving, state.app.draft)
    fail problem
  }

  save_or_rescue(state.saving, state.app.draft)

  // If a signal stopped the program, it exits by that signal once main has returned.
  if received is some(signal) { Signals.exit_with_signal(signal) }
  how_it_ended
}

pub fn main() -> u8 {
  options = cli.read<Options>("soundout") catch e { return cli.report(e) }
  var state = load(options) catch problem { return problem.report() }

  // The screen still gets these while it's up. After that, they'd cut the last save or the rescue
  // short. A failure is caught inside, or an ignored signal would replace its exit code.
  sockets.ignore_signals([:int, :term, :hup, :quit], () => {
    how_it_ended = run(edit state) catch problem { return problem.report() }
    match how_it_ended {
      :quit => 0
      :interrupted => 130  // as a shell reports Ctrl-C
    }
  })
}
