// Which candidates are still in the running, and why the others aren't.
import json { Json }
import ./direction
import ./sheet { Candidate, Sheet }
import ./text_length

pub type DropReason = Text where text_length.fits(it, 200), "Keep the reason to 200 characters."

pub type Event = drop(reason: DropReason) | bring_back

// One line of a shortlist's log of drops and returns. A candidate's last line says how it stands.
pub data LogEntry {
  candidate_id: Text,
  event: Event,
  made_at: Moment,
  round: Int,
  is_after_reveal: Bool,
}

// `missed` has the position of each criterion whose minimum the candidate is below.
pub type Standing = running | ruled_out(missed: List<Int>) | dropped(reason: DropReason)

// The team sees all of these.
pub Event is Json
pub LogEntry is Json
pub Standing is Json

pub fn LogEntry.undirected(self) -> LogEntry {
  claim result == LogEntry { ..self, event: result.event }
  claim match @event {
    :drop(reason) => result.event is :drop(shown) and shown == direction.undirected(reason)
    :bring_back => result.event is :bring_back
  }

  :drop(reason) = @event else return self
  LogEntry { ..self, event: :drop(direction.undirected(reason)) }
}

pub fn standings(sheet: Sheet, log: [LogEntry]) -> List<Standing> {
  claim are_true_standings(result, sheet, log)

  sheet.candidates.map(candidate => standing(sheet, log, candidate))
}

pub fn standing(sheet: Sheet, log: [LogEntry], candidate: Candidate) -> Standing {
  claim is_true_standing(result, sheet, log, candidate)

  missed = sheet.missed_minimums(candidate)
  if not missed.is_empty() { return :ruled_out(missed) }
  match log.last_where(it => it.candidate_id == candidate.id)?.event {
    some(:drop(reason)) => :dropped(reason)
    some(:bring_back) | none => :running
  }
}

// Says whether each candidate is in the running, as tally.stet takes that.
pub fn mask(sheet: Sheet, log: [LogEntry]) -> List<Bool> {
  claim result == true_mask(sheet, log)

  sheet.candidates.map(candidate => standing(sheet, log, candidate) is :running)
}

// ## What the claims mean

pub spec fn is_in(sheet: Sheet, log: [LogEntry], candidate: Candidate) -> Bool {
  sheet.meets_minimums(candidate)
    and (every at in 0..log.size {
      not is_last_word(log, at, candidate.id) or log[at].event is :bring_back
    })
}

spec fn is_last_word(log: [LogEntry], at: Int, candidate_id: Str) -> Bool {
  log.get(at)?.candidate_id == candidate_id
    and (every later in 0..log.size { later <= at or log[later].candidate_id != candidate_id })
}

pub spec fn true_mask(sheet: Sheet, log: [LogEntry]) -> [Bool] {
  sheet.candidates.map(it => is_in(sheet, log, it))
}

pub spec fn are_true_standings(found: [Standing], sheet: Sheet, log: [LogEntry]) -> Bool {
  found.size == sheet.candidates.size
    and (every at in 0..found.size {
      is_true_standing(found[at], sheet, log, sheet.candidates[at])
    })
}

spec fn is_true_standing(
  found: Standing,
  sheet: Sheet,
  log: [LogEntry],
  candidate: Candidate,
) -> Bool {
  (found is :running) == is_in(sheet, log, candidate) and match found {
    :running => true
    :ruled_out(missed) => not missed.is_empty()
      and (every at: Int { missed.has(at) == sheet.is_below_minimum(candidate, at) })
    :dropped(reason) => sheet.meets_minimums(candidate)
      and (any at in 0..log.size {
        is_last_word(log, at, candidate.id) and log[at].event == :drop(reason)
      })
  }
}
