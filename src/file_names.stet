// The names that a set's pictures are saved under.

pub const plan_name = "plan.svg"
pub const plan_answer_name = "plan-answer.svg"

pub fn case_name(number: Int) -> Text { "case-{number.zero_pad(2)}.svg" }
pub fn case_answer_name(number: Int) -> Text { "case-{number.zero_pad(2)}-answer.svg" }

pub fn is_picture_name(name: Str) -> Bool {
  if name == plan_name or name == plan_answer_name { return true }
  digits = name.strip_prefix("case-")?.first_bytes(2) else return false
  digits.to_int() is some(number)
    and number >= 1
    and (name == case_name(number) or name == case_answer_name(number))
}

test "only names of the form that a run writes count as its pictures" {
  expect is_picture_name(each("plan.svg", "plan-answer.svg", "case-01.svg", "case-36-answer.svg"))
  expect not is_picture_name(
    each(
      "",
      "case-",
      "case-1.svg",
      "case-00.svg",
      "case--1.svg",
      "case-01-mine.svg",
      "case-01.svg.bak",
      "plans.svg",
    )
  )
}
