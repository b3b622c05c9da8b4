// Reads what one tier of an order names, such as "Schedule 2 (other than paragraph 2)".
import json { Json }
import ./citations { Citation, merged }
import ./contexts { Context }
import ./exceptions { Exception }
import ./general_words
import ./groups { Group }
import ./guesses
import ./labels { Here }
import ./list_ends { Joint, Role }
import ./numbers
import ./predicates
import ./references { Doubt }
import ./sentences { Sentence, Token }
import ./tails

// What a tier has. Any of its labels may name nothing.
pub data TierReading {
  groups: List<Group> = [],
  labels: List<Text> = [],
  exceptions: List<Text> = [],
  // Which of the order's items has its words. It's none for a tier that was added by hand.
  item: Int? = none,
}

pub TierReading is Json

pub fn TierReading.is_empty(self) -> Bool { @groups.is_empty() and @labels.is_empty() }

pub data Named {
  // The token after its last.
  end: Int,
  tier: TierReading,
  // It says "the clauses" or "the body", and not only "this Agreement".
  says_body: Bool = false,
  // The groups that it names as "the other Schedules" does.
  others: List<Group> = [],
  doubt: Doubt? = none,
}

// These are fewer than a link's, since "the cap in clause 2.1" only mentions that clause.
const tier_lead_ins: List<Text> = [
  "the", "a", "an", "any", "anything", "all", "each", "every", "its", "other", "remaining", "rest",
  "remainder", "main", "operative", "term", "terms", "and", "conditions", "provision", "provisions",
  "of", "in", "set", "out", "forth", "contained", "those",
]

const rest_words: List<Text> = ["other", "remaining", "rest", "remainder"]

pub fn after_tier_lead_in(sentence: Sentence, at: Int) -> Int {
  if sentence.at(at) == "and" { return at }

  end = sentence.skip(at, tier_lead_ins)
  if sentence.at(end) == "these" and sentence.at(end + 1) == "clauses" { end + 1 } else { end }
}

// These add one name to another, so they have no "nor", and make no range.
const name_joints: List<Text> = [",", "and", "or", "and/or", ", and", ", or", "together with"]

// Reads as many names as are joined together.
pub fn read(here: Here, sentence: Sentence, at: Int, role: Role) -> Named? {
  var named = try read_one(here, sentence, at, role)
  var tail = tails.read_rest(Context(here), sentence, named.end)
  while sentence.after_any(tail.end, name_joints) is some(start) {
    // In "Schedule 2 and its Annexes", those aren't the contract's Annexes.
    if sentence.at(start) == "its" and not named.tier.groups.has(:body) { break }

    next = read_one(here, sentence, start, role) else break
    next_tail = tails.read_rest(Context(here), sentence, next.end)
    after = next_tail.end
    goes_on = sentence.kind_at(after) == :word and sentence.at(after) is not "and" | "or"
    is_subject = role == :object and predicates.begins_verb(sentence, after)
    if is_subject or (goes_on and sentence.at(start - 1) == ",") { break }

    if tail.example is some(example) {
      var added = Citation { end: start }
      example.add_to(Context(here), sentence, named.tier.labels, edit added)
      named.tier.labels = merged(named.tier.labels, added.labels)
      named.tier.exceptions = merged(named.tier.exceptions, added.exceptions)
    }

    (named, tail) = (joined(named, next), next_tail)
  }

  named
}

pub fn joined(take one: Named, next: Named) -> Named {
  tier = TierReading {
    groups: one.tier.groups + next.tier.groups.filter(group => not one.tier.groups.has(group)),
    labels: merged(one.tier.labels, next.tier.labels),
    exceptions: merged(one.tier.exceptions, next.tier.exceptions),
  }

  says_body = one.says_body or next.says_body
  Named {
    end: next.end,
    tier,
    says_body,
    others: one.others + next.others,
    doubt: one.doubt else next.doubt,
  }
}

fn read_one(here: Here, sentence: Sentence, from: Int, role: Role) -> Named? {
  at = after_tier_lead_in(sentence, from)
  group = groups.named_at(sentence, at)
  cited = if group is none {
    try citation_at(here, sentence, at, role)
  } else {
    Citation { end: try groups.after_group_name(sentence, at + 1), is_general: true }
  }

  tail = tails.end_tier(Context(here), sentence, cited, role)
  own_groups: List<Group> = if group is some(it) {
    [it]
  } else if cited.is_general {
    [:body]
  } else {
    []
  }

  named = Named {
    end: tail.end,
    tier: TierReading {
      groups: own_groups,
      labels: cited.labels,
      exceptions: as_paragraphs(
        cited.labels,
        sentence.tokens[at..tail.list.end],
        tail.list.exceptions,
      ),
    },
    says_body: group == :body and sentence.at(at - 1) is not "other" | "remaining" | "any" | "all",
    others: if sentence.find_any(from, at, rest_words) is none { [] } else { own_groups },
    doubt: if tail.has_unread_exception {
      some(:unread_exception)
    } else {
      guesses.doubt_of_tier(sentence, at, tail.list)
    },
  }

  named.without(here, sentence, tail.later else return named)
}

// Takes in an exception that comes after a title, as in "Schedule 2 – Data (other than…)".
pub fn Named.past_title(take self, here: Here, sentence: Sentence) -> Named {
  exception = tails.exception_after_title(Context(here), sentence, @end, @tier.labels)
  @without(here, sentence, exception else return self)
}

// An example on the way to the exception adds nothing, unless it's missing, and so has to be
// listed.
fn Named.without(self, here: Here, sentence: Sentence, exception: Exception) -> Named {
  words = sentence.tokens[exception.from..exception.end]
  tier = TierReading {
    ..@tier,
    labels: merged(@tier.labels, exception.examples.filter(label => not here.outline.has(label))),
    exceptions: merged(@tier.exceptions, as_paragraphs(@tier.labels, words, exception.labels)),
  }

  doubt = @doubt else if exception.is_loose { some(Doubt.exception) } else { none }
  Named { ..self, end: exception.end, tier, doubt }
}

// If Schedule 2 has no paragraph 3, then "(other than paragraph 3)" is missing, and isn't clause 3.
fn as_paragraphs(labels: [Text], words: [Token], excepted: [Text]) -> List<Text> {
  is_paragraph = words.last_where(it => numbers.is_clause_word(it.text)) is some(word)
    and word.text.starts_with("para")
  outer = labels.last() else return excepted
  if not is_paragraph or numbers.division_of(outer) is not some(:schedule | :part) {
    return excepted
  }

  excepted.map(label => if label.has(' ') { label } else { numbers.label_in(outer, label) })
}

fn citation_at(here: Here, sentence: Sentence, at: Int, role: Role) -> Citation? {
  if citations.read_one(Context(here), sentence, at, true, none) is none { return none }

  cited = try citations.read_object(Context(here), sentence, at, role: role)
  if cited.joints.first_where(it => leads_to_mention(here, sentence, it)) is some(joint) {
    return citation_at(here, sentence.before(joint.at), at, role)
  }

  is_owner = sentence.at(cited.end) is "'" | "’"
  if cited.is_outside or cited.is_vague or is_owner { none } else { cited }
}

// A link's list goes on through "and the cap in clause 2.1", but a tier's doesn't.
fn leads_to_mention(here: Here, sentence: Sentence, joint: Joint) -> Bool {
  next = joint.at + if joint.has_comma { 2 } else { 1 }
  joint.has_word
    and general_words.after_lead_in(Context(here), sentence, next)
      > after_tier_lead_in(sentence, next)
}
