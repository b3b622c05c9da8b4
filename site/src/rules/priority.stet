// What one piece of wording, such as "subject to clause 9 (other than 9.3)", says about which
// clause prevails. Here a clause is just its position in the contract.

// A clause together with its subclauses, which follow it up to `end`.
pub data Span { clause: Int, end: Int }

pub fn Span.has(self, clause: Int) -> Bool { @clause <= clause < @end }

// Returns the span of a clause, given how deeply each of the contract's clauses is nested.
pub fn span_of(depths: [Int], clause: Int) -> Span {
  require 0 <= clause < depths.size
  claim result.clause == clause and clause < result.end <= depths.size
  claim every inner in clause + 1..result.end { depths[inner] > depths[clause] }
  claim result.end == depths.size or depths[result.end] <= depths[clause]

  var end = clause + 1
  while end < depths.size and depths[end] > depths[clause] { end += 1 }
  Span { clause, end }
}

pub type Force = yields | overrides | mentions

pub table opposite(force: Force) -> Force {
  :yields    => :overrides
  :overrides => :yields
  :mentions  => :mentions
}

// It reads as a sentence: the subjects yield to, override or mention the targets, other than the
// exceptions. The subject is usually the clause that the words are in.
pub data Wording {
  subjects: List<Span>,
  force: Force,
  targets: List<Span> = [],
  // General wording refers to every other clause, as "notwithstanding any other provision" does.
  is_general: Bool = false,
  exceptions: List<Span> = [],
  // Where it claims to override everything, the parts of its subjects that claim the same against
  // them. They're on the other side, so it doesn't speak for them.
  rival_parts: List<Span> = [],
}

fn covers(spans: [Span], clause: Int) -> Bool { spans.any(span => span.has(clause)) }

// When clause 9 opens with "subject to clause 9.3", it speaks for all of its subclauses but that
// one, which is on the other side.
pub fn Wording.speaks_for(self, clause: Int) -> Bool {
  claim if result {
    any subject in @subjects { subject.clause <= clause < subject.end }
  }

  claim every subject in @subjects {
    if subject.clause == clause and clause < subject.end { result }
  }

  @subjects.any(subject => {
    subject.has(clause)
      and not singles_out(@targets, subject, clause)
      and not singles_out(@exceptions, subject, clause)
      and not singles_out(@rival_parts, subject, clause)
  })
}

fn singles_out(spans: [Span], subject: Span, clause: Int) -> Bool {
  spans.any(span => span.clause > subject.clause and span.has(clause))
}

pub fn Wording.refers_to(self, clause: Int) -> Bool {
  (@is_general or covers(@targets, clause))
    and not covers(@exceptions, clause)
    and not @speaks_for(clause)
}

// Whether it refers to the clause only in general words, and doesn't name it or one that it's in.
pub fn Wording.refers_generally(self, clause: Int) -> Bool {
  @is_general and not covers(@targets, clause) and @refers_to(clause)
}

// A target may be out of reach, as 3 is in "clauses 2 to 4 (other than clause 3)".
pub fn Wording.reached_targets(self) -> List<Span> {
  @targets.filter(target => @refers_to(target.clause))
}

pub fn Wording.puts_above(self, clause: Int) -> Bool {
  match @force {
    :overrides => @speaks_for(clause)
    :yields => @refers_to(clause)
    :mentions => false
  }
}

pub fn Wording.puts_below(self, clause: Int) -> Bool {
  match @force {
    :overrides => @refers_to(clause)
    :yields => @speaks_for(clause)
    :mentions => false
  }
}

// Whether these words say that `upper` prevails over `lower`.
pub fn Wording.ranks(self, upper: Int, lower: Int) -> Bool {
  claim if @force == :mentions { not result }
  claim if upper == lower { not result }

  // The same words never rank two clauses both ways.
  claim if result { not (@puts_above(lower) and @puts_below(upper)) }

  @puts_above(upper) and @puts_below(lower)
}

// The next four overlap contract/promises.stet, and each says something that no promise does.

// A reference includes a clause's subclauses, in the direction that its words give. This also holds
// for a target inside the subject, as with "subject to clause 9.3" in clause 9, which
// `ranks_all_it_names` leaves out.
pub proof fn includes_subclauses(wording: Wording, target: Span, own: Int, part: Int) {
  require wording.targets.has(target) and target.clause <= part < target.end
  require every exception in wording.exceptions { part < exception.clause or exception.end <= part }
  require wording.speaks_for(own) and not wording.speaks_for(part)
  claim wording.ranks(own, part) == (wording.force == :overrides)
  claim wording.ranks(part, own) == (wording.force == :yields)
}

// General wording does the same for every clause of the contract. This goes by position, so it
// also holds for a clause that has the subject's number, which `ranks_all_it_names` leaves out.
pub proof fn includes_everything(wording: Wording, own: Int, other: Int) {
  require wording.is_general and wording.speaks_for(own)
  require every span in wording.subjects { other < span.clause or span.end <= other }
  require every span in wording.exceptions { other < span.clause or span.end <= other }
  claim wording.ranks(own, other) == (wording.force == :overrides)
  claim wording.ranks(other, own) == (wording.force == :yields)
}

// A reference never reaches what it excepts, nor any part of that. This holds for the words as
// they're written, and so for the circles that decide what gives way. `ranks_nothing_else` is only
// about the steps that are left after that.
pub proof fn spares_exceptions(wording: Wording, exception: Span, part: Int, other: Int) {
  require wording.exceptions.has(exception) and exception.clause <= part < exception.end
  claim if wording.force == :overrides { not wording.ranks(other, part) }
  claim if wording.force == :yields { not wording.ranks(part, other) }
}

// Words never rank a clause that they say nothing about. This too holds as they're written, and it
// goes by position, so a clause isn't ranked just for having the subject's number.
// `ranks_nothing_else` would allow that.
pub proof fn ignores_strangers(wording: Wording, stranger: Int, other: Int) {
  require not wording.is_general
  require every span in wording.subjects { stranger < span.clause or span.end <= stranger }
  require every span in wording.targets { stranger < span.clause or span.end <= stranger }
  claim not wording.ranks(stranger, other) and not wording.ranks(other, stranger)
}

// Words speak for the whole of their subject, when all that they name or rival is outside it.
pub proof fn speaks_for_subclauses(wording: Wording, subject: Span, part: Int) {
  require wording.subjects.has(subject) and subject.clause <= part < subject.end
  require every span in wording.targets { not subject.has(span.clause) }
  require every span in wording.exceptions { not subject.has(span.clause) }
  require every span in wording.rival_parts { not subject.has(span.clause) }
  claim wording.speaks_for(part)
}

// They stop speaking for a part of it that they name or except.
pub proof fn leaves_named_parts(wording: Wording, subject: Span, named: Span, part: Int) {
  require wording.subjects == [subject] and subject.clause < named.clause <= part < named.end
  require wording.targets.has(named) or wording.exceptions.has(named)
  claim not wording.speaks_for(part)
}
