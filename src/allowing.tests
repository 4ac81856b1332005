// Allowing a word in one story: how it's judged, what the screen shows and what's saved.
import server/scenarios { read_file, run_command, write_file }
import ./course
import ./fake_screen { Screen, marked, shows_all }
import ./fixtures { allowing, draft_of, judged, lesson_text, sample_text }
import ./keys {
  backspace, ctrl_d, ctrl_end, ctrl_home, ctrl_n, ctrl_o, ctrl_r, ctrl_s, ctrl_u, ctrl_z, end,
  enter, right, tab,
}
import ./machine { on_machine, open, press, quit, refusal, saved, screen_of }
import ./needs { Need }
import ./story { Story }
import ./survey { Survey }

test "a name, an exception or a word that no lesson unlocks needs lesson 1 once it's allowed" {
  (word, before) = each(
    ("James", Need.lesson(16)),
    ("Grace", Need.lesson(32)),
    ("mother", Need.untaught),
    ("R2D2", Need.untaught),
  )
  expect judged(word).1 == before
  expect judged(word, own: allowing([word.lower_ascii()])).1 == :lesson(1)
}

test "an allowed word carries over as a base, and in no other way" {
  expect judged("mothers", own: allowing(["mother"])).1 == :lesson(1)
  expect judged("mother's", own: allowing(["mother"])).1 == :lesson(9)
  expect judged("grandmother", own: allowing(["mother"])).1 == :lesson(26)
  expect judged("James's", own: allowing(["james"])).1 == :lesson(9)
  expect judged("Rover's", own: allowing(["rover's"])).1 == :lesson(1)
  expect judged("Rover", own: allowing(["rover's"])).1 == :lesson(26)
}

test "an allowed word plays no part in choosing a base" {
  expect judged("inviting", own: allowing(["invite"])) == ("invit +ing", :lesson(13))
}

test "an allowed word is practice only once the child can sound it out" {
  sample = course.parse(sample_text())
  survey = Survey.new(sample, allowing(["shirley"]), "Shirley has a ship. It is Shirley's ship.")
  expect survey.level == :lesson(10) and survey.uses.size == 8

  (lesson, counts, word_count) =
    each((9, "' ×0, +'s ×1", 1), (10, "sh ×2", 2), (29, "-y ×2, -e ×0, -o ×0", 2))
  newest = sample.newest_patterns(lesson)
  expect newest.map(form => "{form.name()} ×{survey.times_practiced(form, lesson)}").join(", ")
    == counts
  expect survey.practicing_count(newest, lesson) == word_count
}

const names_story = "Phoebe and Rover shop. Phoebe's dog is with Max."

test "Ctrl-O allows the word at the cursor, and takes that back" {
  var screen = Screen.new(draft_of(names_story, 10, sample_text()), columns: 120)
  expect screen.press("").text().contains("Story level 29  4 words marked")
  expect screen.press(ctrl_o).text().contains("Story level 26  2 words marked")
  expect screen.needs()[4] == :lesson(9)
  frame = screen.press("{ctrl_n}{ctrl_o}")
  expect frame.text().contains("Story level 12  1 word marked") and marked(frame) == ["with"]
  expect screen.press("{ctrl_home}{ctrl_o}").text().contains("Story level 29  3 words marked")
  expect screen.story() == names_story
}

test "with no word at the cursor, Ctrl-O does nothing" {
  text = each("", "  ship")
  var screen = Screen.new(draft_of(text, 2))
  expect screen.press("").text() == screen.press(ctrl_o).text()
  expect screen.app.draft.story == Story { text, lesson: 2 }
}

test "a word stays allowed through undo, and after it's deleted" {
  var screen = Screen.new(draft_of("", 2))
  expect marked(screen.press("ship{ctrl_o}")).is_empty()
  _ = screen.press(each(ctrl_z.repeat(9), backspace.repeat(4)))
  expect screen.story() == ""
  expect marked(screen.press("SHIP dog")) == ["dog"]
}

test "the Word panel and the report say that a word is allowed, however it would be read" {
  word = each("Phoebe", "sat", "mother", "said", "R2D2", "James", "pulls", "mishap", "Christopher")
  var screen = Screen.new(draft_of(word, 10, sample_text()))
  expect screen.press(ctrl_o).text().contains("│ Allowed in this story. ")
  row = screen.press(ctrl_r).text().lines().first_where(line => line.contains("Allowed")) else ""
  expect row.words().list().join(" ").contains("1 {word.lower_ascii()} 1 ")
  expect row.contains("Allowed in this story.")
  expect not screen.press("{enter}{ctrl_o}").text().contains("Allowed")
}

test "a word whose base is allowed shows that base at lesson 1" {
  var screen = Screen.new(draft_of("Phoebe Phoebe's", 1, sample_text()), columns: 120)
  frame = screen.press("{ctrl_o}{ctrl_end}")
  expect shows_all(frame, ["│ phoebe +'s ", "│ 1      9 ", "Needs +'s from lesson 9."])
}

test "a word that's allowed and divided needs its pieces, and says so, until that's cleared" {
  var screen = Screen.new(draft_of("ship", 1))
  expect screen.press("{ctrl_o}{ctrl_d}{ctrl_u}s h i p").text().contains("Your own division wins.")
  frame = screen.press(enter)
  expect marked(frame) == ["ship"]
  expect shows_all(frame, [
    "│ Allowed in this story. Your ",
    "│ own division wins. Needs h ",
    "│ from lesson 2. ",
  ])
  expect marked(screen.press("{ctrl_d}{ctrl_u}{enter}")).is_empty()
}

test "an allowed word is suggested only if it's listed, and until that's taken back" {
  var screen = Screen.new(draft_of("cake Phoebe", 1, sample_text()), columns: 120)
  _ = screen.press("{ctrl_o}{ctrl_end}{ctrl_o} ca")
  expect screen.app.suggestions()[0].written == "cake"
  _ = screen.press("{backspace}{backspace}Pho")
  expect not screen.app.suggestions().any(usable => usable.written.equals_no_case_ascii("phoebe"))
  _ = screen.press("{ctrl_home}{ctrl_o}{ctrl_end} ca")
  expect not screen.app.suggestions().any(usable => usable.written == "cake")
}

test "an allowed word is offered if --words has it" with scenarios {
  on_machine(sample_text(), () => {
    write_file("words", "Phoebe")
    editor = open("lessons story --words words")
    press(editor, "Phoebe{ctrl_o} Pho{tab}{enter}", "Phoebe Phoebe")
    press(editor, "", "Story level 1  0 words marked")
    quit(editor)
  })
}

test "allowed names are saved with their story, and change nothing else" with scenarios {
  on_machine(sample_text(), () => {
    contents = "Phoebe and Rover shop. Phoebe's dog is with Max.\n--- soundout ---\nlesson: 10\n"
    write_file("story", contents)
    write_file("other", "Phoebe")
    first = open("lessons story")
    press(first, "{ctrl_o}{ctrl_n}{ctrl_o}", "Story level 12  1 word marked")
    quit(first)
    expect read_file("story") == contents + "allow: phoebe\nallow: rover\n"

    second = open("lessons story")
    press(second, "", "Story level 12  1 word marked")
    press(second, "", "Allowed in this story.")
    press(second, right.repeat(7), "Needs n, d from lesson 2.")
    press(second, right.repeat(4), "Allowed in this story.")
    press(second, ctrl_r, "Practice at lesson")
    for name in [" phoebe ", " rover "] {
      expect screen_of(second)
        .lines()
        .any(row => row.contains(name) and row.contains("Allowed in this story."))
    }

    press(second, "{enter}{end} PHOEBE", "PHOEBE")
    press(second, "", "Story level 12  1 word marked")

    other = open("lessons other")
    press(other, "", "Story level 29  1 word marked")
    quit(other)
    quit(second)
    expect read_file("other") == "Phoebe" and read_file("lessons") == sample_text()
  })
}

test "words that the settings allow stay allowed, though the text has neither" with scenarios {
  on_machine(lesson_text, "sat\n--- soundout ---\nallow: Phoebe Rover\n", () => {
    first = open("lessons story")
    first.type_text(ctrl_s)
    quit(first)
    expect read_file("story") == saved("sat") + "allow: phoebe\nallow: rover\n"
    second = open("lessons story")
    press(second, "Phoebe Rover ", "Phoebe Rover sat")
    press(second, "", "Story level 1  0 words marked")
    quit(second)
  })
}

test "a story that allows what isn't one word is refused, and left as it was" with scenarios {
  contents = "A ship\n--- soundout ---\nlesson: 1\nallow: red-hot\n"
  on_machine(lesson_text, contents, () => {
    expect run_command("lessons story") == refusal(`story, line 4: "red-hot" isn't one word`)
    expect read_file("story") == contents
  })
}
