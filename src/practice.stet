// The patterns that a word has a child sound out.
import ./needs { Need, later }
import ./pattern { Pattern }
import ./reading_rules { times_in }

// One time that a child sounds out a pattern in a word, and what it takes for that to be practice.
pub data Practice { form: Pattern, need: Need }

// Adds patterns to what a base practices. None of it is practice until `need` is met.
pub fn extend_practice(
  take of_base: List<Practice>,
  added: [Pattern],
  need: Need,
) -> List<Practice> {
  claim every form: Pattern {
    every lesson: Size {
      if need.is_met_by(lesson) {
        times_in(result, form, lesson)
          == times_in(of_base, form, lesson) + added.count(other => other == form)
      } else {
        times_in(result, form, lesson) == 0
      }
    }
  }

  var practice = of_base
  for edit item in practice { item.need = later(item.need, need) }
  practice + added.map(form => Practice { form, need })
}
