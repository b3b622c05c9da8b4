# Reviews

## 2027-01-09, at 6eec19a

**What I tried.** Over 300 wordings and layouts through the reader; 90,000 random texts, with no panic; and in Chromium, corrections followed by edits, undo, a second paste and full storage. On 40 random contracts, the margin and Review's heading agreed with a model of giving way that I wrote myself, so I found no fault in the proved ranking. A contract of 180 KB, with 200 definitions, took under four seconds to paste, review and compare. No real contract was at hand.

Each bug was seen in Chromium. Unless it gives its own text, it uses this contract, with the clauses changed as shown. ANY stands for "Notwithstanding any other provision of this Agreement". **Review says "Nothing to settle", with no reading to check, unless I say otherwise.**

    1. Licence
    1.1 The Supplier grants a licence.
    2. Liability
    2.1 Liability is capped.
    2.2 Lost profit is excluded.
    2.3 Fraud is uncapped.
    3. Fees
    3.1 The Customer shall pay.
    Schedule 1 Services
    1. Hosting is daily.
    Schedule 2 Data
    1. Data is kept.

### Bugs, worst first

**1. A clause that's expressly excepted is ranked anyway.**
- Input: `3.1 ANY (including clause 2.1 but excluding clause 2.3), it shall pay.`
- Right: nothing ranks 3.1 against 2.3. SPEC.md leaves out what's "expressly excepted".
- Seen: "3.1 prevails over 2.3".
- These rank 2.3 too: `Subject to clause 2 (including clause 2.1 but not clause 2.3)`, `Subject to clause 2, excluding, however, clause 2.3`, `Subject to clause 2 (aside from clause 2.3)` and `ANY other than, for the avoidance of doubt, clause 2.3`. An order's item `(a) the Schedules (including Schedule 2 but excluding Schedule 1)`, above `(b) the clauses`, gives "Schedule 1 prevails over 2.1".

**2. The clause that's said to prevail is shown as losing.**
- Input: `3.1 ANY, clause 2.1 shall prevail.`
- Right: 2.1 prevails over the others. At the least it's a reading to check, as README.md promises where a number has "shall" after it, words of priority follow, and another clause is taken as the one that overrides.
- Seen: "3.1 prevails over 2.1", and "Nothing ranks 2.1 against 2.2".
- Likewise `ANY, Schedule 2 prevails in the event of a conflict.` gives "3.1 prevails over Schedule 2". And `Notwithstanding clause 2.1, clause 2.3 shall prevail.` gives "Nothing ranks 2.3 against 2.1".

**3. General wording gives way for a clause that it names, which hides a real circle.**
- Input: `2.1 Notwithstanding clause 3.1, liability is capped.` and `3.1 ANY or any Order Form, including clause 2.1, it shall pay.`
- Right: the two conflict, and Review lists their circle (README.md's rule 7). It does so without "or any Order Form".
- Seen: "2.1 prevails over 3.1", with 3.1's words shown as having given way.
- The same happens with ANY followed by `, including (a) clause 2.1 and (b) clause 2.2` (or that list on its own lines), `, including clause 2.2 as well as clause 2.1`, `(including 2.1)`, `, particularly clause 2.1` or `— including clause 2.1 —`. So it does with `3.1 Subject to the terms of this Agreement, the Order Form and clause 2.1, …` against `2.1 Subject to clause 3.1, …`. None is the "roundabout words" that README.md warns of.

**4. A correction outlives an edit that reverses its sentence.**
- Input: paste the text below. Correct the link in (a) to "Yields to". Then use Edit text to change "is subject to:" to "applies notwithstanding:".

      1. Liability
      1.1 Liability is capped.
      1.2 Fraud is uncapped.
      2. Fees
      2.1 This clause is subject to:
      (a) the cap in clause 1.1; and
      (b) clause 1.2.

- Right: the correction goes, and she's told. README.md keeps one only until its sentence is edited, and the page quotes the opening words as part of that sentence.
- Seen: no notice. Compare says "1.1 prevails over 2.1. The wording says so directly", and quotes "This clause applies notwithstanding: … the cap in clause 1.1".

**5. Two claims to override everything aren't a conflict if one ends with its condition.**
- Input: `2.1 ANY, liability is capped.` and `2.3 This clause shall prevail in the event of any conflict.`
- Right: a conflict, with both quoted (SPEC.md). The page shows one for "In the event of any conflict, this clause shall prevail."
- Seen: "2.1 prevails over 2.3". It finds no link in 2.3.

**6. A list loses its later clauses.**
- Input: `3.1 Subject to clauses 2.1. and 2.3., it shall pay.` and `2.3 Subject to clause 3.1., fraud is uncapped.` Contracts that are numbered "2.1." often cite in that way.
- Right: the two conflict, and Review lists their circle.
- Seen: "3.1 prevails over 2.3". With `2.9.` in place of `2.3.`, the missing clause isn't listed.
- `Subject to Section 2.1, Liability, and Section 2.3, Fraud, …` doesn't rank 2.3, and `Subject to applicable law, clause 2.1 and clause 2.2, …` ranks neither clause.

**7. An order is read upside down.**
- Input: `3.1 The following order of precedence applies, with later items prevailing over earlier ones:`, then `(a) the clauses; and` and `(b) Schedule 2.`
- Right: Schedule 2 prevails over 2.1, or else it's a reading to check, as "lowest first" is.
- Seen: "2.1 prevails over Schedule 2". So too with `applies (from low to high):`.

**8. Plain words of priority rank nothing.**
- Input: `3.1 The clauses take precedence over the Schedules, except Schedule 2, which takes precedence over the clauses.`
- Right: Schedule 2 prevails over 2.1, as the sentence says.
- Seen: "Nothing ranks Schedule 2 against 2.1".
- `2.3 Clause 2.1 shall in no event apply to fraud.` and `2.3 Clause 2.1 shall not, however, apply to fraud.` leave 2.3 and 2.1 unranked, though a plain "do not apply" overrides.

**9. Wording about one topic is taken to override everything.**
- Input: `2.1 ANY, liability is capped.` and `3.1 Notwithstanding any provisions relating to termination, it shall pay.`
- Right: no conflict, or else a reading to check, since 3.1 doesn't claim to override everything.
- Seen: Review lists a conflict, and Compare also has "3.1 prevails over 1.1".

**10. A schedule is lost after a signature line.**
- Input: `3.1 Subject to Schedule 1, it shall pay.`, then the line `Signed for and on behalf of the Customer by its duly authorised representative`, with no blank line before `Schedule 1 Services`.
- Right: Schedule 1 is found, and there's nothing to settle.
- Seen: Review has two references to nothing, though the contract has that schedule.

### For the owner to decide
README.md or the ticket allows each of these, but each could hurt a user.

- **One circle can cost a cap its priority over the whole contract.** Take `2.1 ANY, but subject to clause 2.3, liability is capped.` and `2.3 Except as otherwise provided in this Agreement, fraud is uncapped.` As written, those put every clause in one circle. So "Nothing ranks 2.1 against 3.1", though 3.1 says nothing against the cap, and Review is clear. That's the ticket's rule. Is it meant to reach so far?
- **Ticking "Every other clause" drops the clause that the words name.** With `1.1 Subject to clause 2.1, …` and `2.1 Subject to clause 1.1, the Order Form and the other terms of this Agreement, …`, the page lists the circle but misses the general words. If she ticks the box to add them, the circle goes, and 2.1 prevails. The ticket says that such wording never gives way for 1.1.
- **A link that she added keeps its number when the contract is renumbered.** Add "2.1 yields to 1.1", and then insert a new 1.1. The link now ranks the new clause and not the cap, with no notice.
- **"Paste a contract" drops corrections without counting them,** even for a revised draft of the same contract, where Edit text would. After a reload, Undo can't bring them back.
- **A roundabout example hides a circle,** as in bug 3: "Subject to the terms of this Agreement, including the rights granted by clause 2.1".
- **Some known misses give a wrong verdict, with no doubt shown.** "The Schedules are subject to clause 2.1" makes its own clause yield, and not the schedules. "For data protection only, the Schedules take precedence over the clauses" ranks them for every purpose. In a schedule, "clause 1 above" is the body's clause 1.
- **Others leave a pair unranked, with no doubt shown.** I saw that for a list within a list, "in that order of precedence", "Neither clause 2.1 nor clause 2.2 limits this clause", "Notwithstanding the clauses, Schedule 2 applies" and "If clause 2.1 conflicts with the Schedules, clause 2.1 prevails".
- **Review still lists things that no lawyer would stop at.** Two subclauses that are each "subject to the other provisions of this clause 2" are a circle. In a schedule, "Notwithstanding anything in this DPA" is taken to override the whole contract, and conflicts with a cap that does.
