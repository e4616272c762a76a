// The drafts of what the lock makes final. The forms and the question before the lock share these
// names.
import drafts
import ../../share/sheet { Sheet }

pub fn candidate_draft(id: Str) -> Text { "candidate {id}" }
pub fn criterion_draft(id: Str) -> Text { "criterion {id}" }
pub const new_candidate_draft = "new candidate"
pub const new_criterion_draft = "new criterion"
pub const details_draft = "details"

// Names each part of the shortlist on this screen that has unsaved typing, in any of this device's
// tabs.
pub fn unsaved_parts(sheet: Sheet) -> List<Text> {
  var parts = sheet.candidates
      .filter(it => drafts.exists(candidate_draft(it.id)))
      .map(it => Text(it.name))
    + sheet.criteria.filter(it => drafts.exists(criterion_draft(it.id))).map(it => Text(it.name))
  if drafts.exists(new_candidate_draft) { parts.push("a new candidate") }
  if drafts.exists(new_criterion_draft) { parts.push("a new criterion") }
  if drafts.exists(details_draft) { parts.push("the title or background") }
  parts
}
