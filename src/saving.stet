// Keeps track of whether the story is saved, and of what the author is asked if it can't be.
import ./story { Story }
import ./story_file { StoryFile }

pub type Problem = conflict | other(Text)

pub fn Problem.text(self) -> Text {
  match self {
    :conflict => "another program has changed the file"
    :other(message) => message
  }
}

// The dialog that asks what to do about a problem. It also says why, if the file wasn't replaced
// because no rescue copy could be made.
pub type Prompt = closed | open | copy_failed(Text)

// How the latest save went.
pub type Outcome = untried | saved | not_saved(Problem, Prompt)

pub type Saving {
  pub readonly path: Path,
  // The file's name, without its folder.
  pub readonly name: Text,
  pub readonly file: StoryFile,
  pub readonly outcome: Outcome = :untried,
  // The rescue copy of the version that was last replaced. It outlasts the next key, since the
  // author may have pressed the button without looking.
  pub readonly their_copy: Path? = none,
}

pub fn Saving.new(take path: Path, take name: Text, take file: StoryFile) -> Saving {
  Saving { path, name, file }
}

pub fn Saving.title(self, story: Story) -> Text {
  status = match @outcome {
    :not_saved(..) => "not saved"
    :untried | :saved => if @file.holds(story) { "saved" } else { "saving" }
  }

  "{@name} ({status})"
}

pub fn Saving.is_due(self, story: Story) -> Bool {
  @outcome is :not_saved(..) or not @file.holds(story)
}

// A story that has only been looked at needs no save on leaving, whatever has become of its file.
pub fn Saving.is_untouched(self, story: Story) -> Bool {
  @outcome is :untried and @file.holds(story)
}

// Returns whether the story is now in its file. If it isn't, the prompt stays as it was.
pub fn Saving.save(edit self, story: Story) -> Bool {
  // Only the file can say so, since anything may have happened to it.
  claim if result { StoryFile.save returned _ }

  @file.save(@path, story) catch e {
    problem: Problem = if e.reason is :changed { :conflict } else { :other("{e}") }
    prompt = if @outcome is :not_saved(_, shown) { shown } else { Prompt.closed }
    @outcome = :not_saved(problem, prompt)
    return false
  }

  @outcome = :saved
  true
}

// Saves, and opens the prompt if that fails. Returns whether the story is now in its file.
pub fn Saving.save_or_ask(edit self, story: Story) -> Bool {
  is_saved = @save(story)
  if @outcome is :not_saved(_, :closed) { @set_prompt(:open) }
  is_saved
}

pub fn Saving.forget_their_copy(edit self) { @their_copy = none }

// There's only a prompt while there's a problem.
pub fn Saving.set_prompt(edit self, take prompt: Prompt) {
  if edit @outcome is :not_saved(_, shown) { shown = prompt }
}

// Keeps a rescue copy of what the file holds, and only then replaces it with the story.
pub fn Saving.replace_theirs(edit self, story: Story) {
  @their_copy = @file.keep_theirs(@path, @name) catch e { return @set_prompt(:copy_failed("{e}")) }
  @set_prompt(:open)
  _ = @save(story)
}
