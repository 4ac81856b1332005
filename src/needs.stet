// The lesson from which a child can read something.
import ./course { Course }
import ./pattern { Pattern }
import ./reading_rules { is_taught }

// What a child needs, to read something. It's `untaught` if no lesson is enough.
pub type Need = lesson(Int) | untaught

pub fn Need.is_met_by(self, lesson: Int) -> Bool { self is :lesson(needed) and needed <= lesson }

pub fn Need.label(self) -> Text {
  if self is :lesson(number) { "{number}" } else { "?" }
}

// Returns what's needed for all of them, which is lesson 0 if there are none.
pub fn latest(needs: [Need]) -> Need {
  claim every lesson: Size {
    result.is_met_by(lesson) == needs.all(need => need.is_met_by(lesson))
  }

  var last = 0
  for need in needs {
    :lesson(number) = need else return :untaught
    last = max(last, number)
  }

  :lesson(last)
}

pub fn later(one: Need, other: Need) -> Need {
  claim every lesson: Size {
    result.is_met_by(lesson) == (one.is_met_by(lesson) and other.is_met_by(lesson))
  }

  latest([one, other])
}

pub fn pattern_need(course: Course, form: Pattern) -> Need {
  if course.pattern_lessons.get(form) is some(number) { :lesson(number) } else { :untaught }
}

pub fn patterns_need(course: Course, patterns: [Pattern]) -> Need {
  claim every lesson: Size {
    result.is_met_by(lesson) == patterns.all(form => is_taught(course, form, lesson))
  }

  latest(patterns.map(form => pattern_need(course, form)))
}
