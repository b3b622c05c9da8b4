// How the words around a citation change the way that it's read.
import ./labels { Here }

pub data Context {
  here: Here,
  // Only beside words of priority is "the Schedules" a citation.
  side: CueSide? = none,
  except_under: ExceptUnder = :may_except,
}

// Which side of the words of priority the citation is on.
pub type CueSide = before | after

// What the brackets do in "clause 4 (except under clause 4.2)".
pub type ExceptUnder =
  // They except a part of what's cited, as they do after "subject to" and in a tier.
  | may_except
  // They're left to be read as a priority, as they are after "notwithstanding" and in a mention.
  | yields

pub fn Context.new(here: Here) -> Context { Context { here } }

pub fn Context.before_cue(here: Here) -> Context { Context { here, side: :before } }

pub fn Context.after_cue(here: Here) -> Context { Context { here, side: :after } }
