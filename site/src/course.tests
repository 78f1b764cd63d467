import ./helpers { dug, even_bar, tuned_by_advice }
import ./notes { Note }

const c4 = Note.c4.at(:a440)
const d4 = Note.d4.at(:a440)

fn outlook_of(goal: Goal, profile: Profile) -> Outlook? { of(goal, profile).outlook(goal, profile) }

test "rough and tuned bars are on course" {
  expect outlook_of(c4, Note.c4.blank()) == Outlook.on_course(77)
  expect outlook_of(d4, Note.d4.blank()) == Outlook.on_course(70)
  expect outlook_of(c4, tuned_by_advice(:c4)) == Outlook.on_course(0)
}

test "a bar that's dug too deep is off course" {
  expect outlook_of(c4, dug(61)) == Outlook.on_course(49)
  expect outlook_of(c4, dug(62)) == Outlook.off_course(4)
  expect outlook_of(c4, dug(68)) == Outlook.off_course(255)
}

test "with no cut to suggest, a bar stops at its own tuning error" {
  thin = even_bar(30)
  expect outlook_of(c4, thin) == Outlook.off_course(tuning.offsets(c4, thin).error_cents())
}

test "a course answers for the wood along it, and for no other wood, bar or pitch" {
  course = of(c4, dug(61))
  cut = advice.suggested_cut(c4, dug(61)) else panic("no cut was suggested")
  expect course.outlook(c4, wood.shaved(dug(61), cut)) == Outlook.on_course(48)
  expect course.outlook(c4, dug(62)) is none and course.outlook(d4, dug(61)) is none
  expect course.outlook(Note.c4.at(:a442), dug(61)) is none
}

test "a known course changes no answer, whether or not the cuts join it" {
  cut = advice.suggested_cut(c4, dug(62)) else panic("no cut was suggested")
  known = of(each(c4, d4, Note.c4.at(:a443)), each(dug(61), dug(62), wood.shaved(dug(62), cut)))
  expect of(c4, dug(62), known: known) == of(c4, dug(62))
}
