// A reference that was found in the contract, and what it's taken to mean.
import json { Json }
import ../rules/priority { Force }
import ./outline { Extent }

// What the words mean, by clauses' labels, any of which may name nothing.
pub data Reading {
  subjects: List<Text>,
  force: Force,
  targets: List<Text> = [],
  // It's general wording. The field is saved, and so keeps this older name.
  is_blanket: Bool = false,
  exceptions: List<Text> = [],
}

pub Reading is Json

// Whether it's like "subject to clause 2.1 and the other terms of this Agreement".
pub fn Reading.is_general_with_names(self) -> Bool { @is_blanket and not @targets.is_empty() }

// A reading that's made general lets go of the clauses that were chosen before. One that `was`
// general with names keeps them, since it never gives way for those.
pub fn Reading.settled(self, was: Reading) -> Reading {
  if @is_blanket and not was.is_general_with_names() {
    Reading { ..self, targets: [] }
  } else {
    self
  }
}

// What stops a reading from being saved. A mention may name nothing, if it's of another document.
pub fn Reading.problem(self) -> Text? {
  if @subjects.is_empty() { return "Choose the clause that these words speak for." }
  if @force != :mentions and @targets.is_empty() and not @is_blanket {
    return "Choose the clauses that it refers to."
  }

  none
}

// Why a reading deserves a second look.
pub table Doubt    | explanation: Str {
  loose_cue        | "Words of priority come before this, but they seem to be about something else."
  saving           | "Wording like this is sometimes meant to give priority, and sometimes isn’t."
  negated          | "The words are in the negative, so their direction is a guess."
  foregoing        | "This could mean more than the one clause before it."
  unnamed          | "The sentence names no clause as the one that prevails or yields, so this one is assumed."
  nearby_clause    | "Another clause’s number comes before the words of priority, so they may be about that clause."
  tiebreak         | "The sentence settles a conflict, and its two sides were inferred."
  said_to_prevail  | "A clause is said to prevail, and is taken to override what “notwithstanding” refers to."
  held_under       | "It protects what someone has under a clause, and is read as protecting that clause."
  under_contract   | "It protects what someone has under the contract as a whole, which is taken to name no clause."
  also_protected   | "A clause is cited among the things that it protects, and which one prevails is a guess."
  cut_short        | "The list seems to go on after these words, and that part of it hasn’t been ranked."
  later_in_item    | "Words of priority open its list, but its item doesn’t begin with a clause’s number."
  unplaced         | "It doesn’t say which Article, Part or schedule this number is in."
  named_document   | "A document’s name follows the number, so it could be this contract’s clause or that document’s."
  this_name        | "Its subject could be the whole contract, or only the part of it that has that name."
  after_list       | "These words follow a list’s last item, and may be meant for the whole list."
  rest_of_clause   | "“This clause” is taken as the top-level one, but could mean less than that."
  exception        | "Its exception is put in words that may mean less than the whole of that clause."
  all_outside      | "These are all read as parts of the other document, but the first could be this contract’s."
  tier_name        | "A tier’s name is taken as this contract’s clauses, but could mean something else."
  unread_exception | "A tier has an exception that names no clause, so nothing has been left out for it."
  empty_tier       | "An item doesn’t begin by naming any of this contract’s clauses, so its tier is empty."
  item_statement   | "An item has words of priority of its own, so the list may be of rules, and not of tiers."
  no_list          | "These words introduce an order, but fewer than two of its items were found."
  direction        | "It’s read with the highest first, but its words may mean the lowest."
  qualified        | "The sentence makes an exception to its order, and nothing has been left out for it."
}

// The ways that a sentence hands its priority to a clause that it names, and the doubt of each.
pub table Handover | doubt: Doubt {
  tiebreak         | :tiebreak
  said_to_prevail  | :said_to_prevail
  held_under       | :held_under
}

pub data Reference {
  // The clause that the words are in.
  clause: Int,
  sentence: Extent,
  phrase: Extent,
  // The words that give it its force, such as "subject to", if it has any.
  cue: Text = "",
  reading: Reading,
  doubt: Doubt? = none,
  // For a list's item, the words that open the list, from the start of their sentence.
  opening: Extent? = none,
  // Its sentence hands the priority to its subject, as "clause 4 shall prevail" does.
  is_handed_over: Bool = false,
}

// The words that open its list, if they have to be quoted as well as its own sentence.
pub fn Reference.earlier_opening(self) -> Extent? {
  opening = try @opening
  if opening.to <= @sentence.from { opening } else { none }
}
