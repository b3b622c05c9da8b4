# Reviews

## 2027-01-09, at 6eec19a

**What I tried.** Over 300 wordings and layouts through the reader; 90,000 random texts, with no panic; and in Chromium, corrections followed by edits, undo, a second paste and full storage. On 40 random contracts, the margin and Review's heading agreed with a model of giving way that I wrote myself, so I found no fault in the proved ranking. A contract of 180 KB, with 200 definitions, took under four seconds to paste, review and compare. No real contract was at hand.

Each bug was seen in Chromium. Unless it gives its own text, it uses this contract, with the clauses changed as shown. ANY stands for "Notwithstanding any other provision of this Agreement". **Review says "Nothing to settle", with no reading to check, unless I say otherwise.**

    1. Licence
    1.1 The Supplier grants a licence.
    2. Liability
    2.1 Liability is capped.
    2.2 Lost profit is excluded.
    2.3 Fraud is uncapped.
    3. Fees
    3.1 The Customer shall pay.
    Schedule 1 Services
    1. Hosting is daily.
    Schedule 2 Data
    1. Data is kept.

### Bugs, worst first

**1. A clause that's expressly excepted is ranked anyway.**
- Input: `3.1 ANY (including clause 2.1 but excluding clause 2.3), it shall pay.`
- Right: nothing ranks 3.1 against 2.3. SPEC.md leaves out what's "expressly excepted".
- Seen: "3.1 prevails over 2.3".
- These rank 2.3 too: `Subject to clause 2 (including clause 2.1 but not clause 2.3)`, `Subject to clause 2, excluding, however, clause 2.3`, `Subject to clause 2 (aside from clause 2.3)` and `ANY other than, for the avoidance of doubt, clause 2.3`. An order's item `(a) the Schedules (including Schedule 2 but excluding Schedule 1)`, above `(b) the clauses`, gives "Schedule 1 prevails over 2.1".

**2. The clause that's said to prevail is shown as losing.**
- Input: `3.1 ANY, clause 2.1 shall prevail.`
- Right: 2.1 prevails over the others. At the least it's a reading to check, as README.md promises where a number has "shall" after it, words of priority follow, and another clause is taken as the one that overrides.
- Seen: "3.1 prevails over 2.1", and "Nothing ranks 2.1 against 2.2".
- Likewise `ANY, Schedule 2 prevails in the event of a conflict.` gives "3.1 prevails over Schedule 2". And `Notwithstanding clause 2.1, clause 2.3 shall prevail.` gives "Nothing ranks 2.3 against 2.1".

**3. General wording gives way for a clause that it names, which hides a real circle.**
- Input: `2.1 Notwithstanding clause 3.1, liability is capped.` and `3.1 ANY or any Order Form, including clause 2.1, it shall pay.`
- Right: the two conflict, and Review lists their circle (README.md's rule 7). It does so without "or any Order Form".
- Seen: "2.1 prevails over 3.1", with 3.1's words shown as having given way.
- The same happens with ANY followed by `, including (a) clause 2.1 and (b) clause 2.2` (or that list on its own lines), `, including clause 2.2 as well as clause 2.1`, `(including 2.1)`, `, particularly clause 2.1` or `— including clause 2.1 —`. So it does with `3.1 Subject to the terms of this Agreement, the Order Form and clause 2.1, …` against `2.1 Subject to clause 3.1, …`. None is the "roundabout words" that README.md warns of.

**4. A correction outlives an edit that reverses its sentence.**
- Input: paste the text below. Correct the link in (a) to "Yields to". Then use Edit text to change "is subject to:" to "applies notwithstanding:".

      1. Liability
      1.1 Liability is capped.
      1.2 Fraud is uncapped.
      2. Fees
      2.1 This clause is subject to:
      (a) the cap in clause 1.1; and
      (b) clause 1.2.

- Right: the correction goes, and she's told. README.md keeps one only until its sentence is edited, and the page quotes the opening words as part of that sentence.
- Seen: no notice. Compare says "1.1 prevails over 2.1. The wording says so directly", and quotes "This clause applies notwithstanding: … the cap in clause 1.1".

**5. Two claims to override everything aren't a conflict if one ends with its condition.**
- Input: `2.1 ANY, liability is capped.` and `2.3 This clause shall prevail in the event of any conflict.`
- Right: a conflict, with both quoted (SPEC.md). The page shows one for "In the event of any conflict, this clause shall prevail."
- Seen: "2.1 prevails over 2.3". It finds no link in 2.3.

**6. A list loses its later clauses.**
- Input: `3.1 Subject to clauses 2.1. and 2.3., it shall pay.` and `2.3 Subject to clause 3.1., fraud is uncapped.` Contracts that are numbered "2.1." often cite in that way.
- Right: the two conflict, and Review lists their circle.
- Seen: "3.1 prevails over 2.3". With `2.9.` in place of `2.3.`, the missing clause isn't listed.
- `Subject to Section 2.1, Liability, and Section 2.3, Fraud, …` doesn't rank 2.3, and `Subject to applicable law, clause 2.1 and clause 2.2, …` ranks neither clause.

**7. An order is read upside down.**
- Input: `3.1 The following order of precedence applies, with later items prevailing over earlier ones:`, then `(a) the clauses; and` and `(b) Schedule 2.`
- Right: Schedule 2 prevails over 2.1, or else it's a reading to check, as "lowest first" is.
- Seen: "2.1 prevails over Schedule 2". So too with `applies (from low to high):`.

**8. Plain words of priority rank nothing.**
- Input: `3.1 The clauses take precedence over the Schedules, except Schedule 2, which takes precedence over the clauses.`
- Right: Schedule 2 prevails over 2.1, as the sentence says.
- Seen: "Nothing ranks Schedule 2 against 2.1".
- `2.3 Clause 2.1 shall in no event apply to fraud.` and `2.3 Clause 2.1 shall not, however, apply to fraud.` leave 2.3 and 2.1 unranked, though a plain "do not apply" overrides.

**9. Wording about one topic is taken to override everything.**
- Input: `2.1 ANY, liability is capped.` and `3.1 Notwithstanding any provisions relating to termination, it shall pay.`
- Right: no conflict, or else a reading to check, since 3.1 doesn't claim to override everything.
- Seen: Review lists a conflict, and Compare also has "3.1 prevails over 1.1".

**10. A schedule is lost after a signature line.**
- Input: `3.1 Subject to Schedule 1, it shall pay.`, then the line `Signed for and on behalf of the Customer by its duly authorised representative`, with no blank line before `Schedule 1 Services`.
- Right: Schedule 1 is found, and there's nothing to settle.
- Seen: Review has two references to nothing, though the contract has that schedule.

### For the owner to decide
README.md or the ticket allows each of these, but each could hurt a user.

- **One circle can cost a cap its priority over the whole contract.** Take `2.1 ANY, but subject to clause 2.3, liability is capped.` and `2.3 Except as otherwise provided in this Agreement, fraud is uncapped.` As written, those put every clause in one circle. So "Nothing ranks 2.1 against 3.1", though 3.1 says nothing against the cap, and Review is clear. That's the ticket's rule. Is it meant to reach so far?
- **Ticking "Every other clause" drops the clause that the words name.** With `1.1 Subject to clause 2.1, …` and `2.1 Subject to clause 1.1, the Order Form and the other terms of this Agreement, …`, the page lists the circle but misses the general words. If she ticks the box to add them, the circle goes, and 2.1 prevails. The ticket says that such wording never gives way for 1.1.
- **A link that she added keeps its number when the contract is renumbered.** Add "2.1 yields to 1.1", and then insert a new 1.1. The link now ranks the new clause and not the cap, with no notice.
- **"Paste a contract" drops corrections without counting them,** even for a revised draft of the same contract, where Edit text would. After a reload, Undo can't bring them back.
- **A roundabout example hides a circle,** as in bug 3: "Subject to the terms of this Agreement, including the rights granted by clause 2.1".
- **Some known misses give a wrong verdict, with no doubt shown.** "The Schedules are subject to clause 2.1" makes its own clause yield, and not the schedules. "For data protection only, the Schedules take precedence over the clauses" ranks them for every purpose. In a schedule, "clause 1 above" is the body's clause 1.
- **Others leave a pair unranked, with no doubt shown.** I saw that for a list within a list, "in that order of precedence", "Neither clause 2.1 nor clause 2.2 limits this clause", "Notwithstanding the clauses, Schedule 2 applies" and "If clause 2.1 conflicts with the Schedules, clause 2.1 prevails".
- **Review still lists things that no lawyer would stop at.** Two subclauses that are each "subject to the other provisions of this clause 2" are a circle. In a schedule, "Notwithstanding anything in this DPA" is taken to override the whole contract, and conflicts with a cap that does.

## 2027-01-09, a second review, at 8356402

The code hasn't changed since the review above, so its ten bugs are still open, and aren't repeated here.

**What I tried.** Mostly layout: page breaks, wrapped capitals, contents pages, tables, schedules' titles and Word's hidden characters, in about 240 texts that included further wordings. Six real licences went through the reader: Apache 2.0, MPL 1.1 and 2.0, GPL 2 and 3, and LGPL 2.1. In Chromium I also tried the forms, two tabs with forms open, opening files, a saved draft cut short, and undo under All links. Nothing panicked. A generated contract of 660 KB took about four seconds to open and review, and seven with a comparison of two Articles. I had no real commercial contract, and no Word or PDF reader, so I wrote their layouts by hand.

Each bug was seen in Chromium. Unless it gives its own text, it uses this contract, with the clauses changed as shown. `⏎` is a line break, and ANY is as above. **Review says "Nothing to settle", with no reading to check, unless I say otherwise.**

    1. Licence
    1.1 The Supplier grants a licence.
    2. Liability
    2.1 Liability is capped.
    2.2 Fraud is uncapped.
    3. Fees
    3.1 The Customer shall pay.
    3.2 Interest is due.

### Bugs, worst first

**1. A clause prevails over the one that it says it doesn't affect.**
- Input: `3.2 The Supplier may suspend. Nothing in this clause affects the Customer's obligations under clause 3.1.`
- Right: 3.1 prevails, as it does for "Nothing in this clause affects clause 3.1", or else it's a reading to check.
- Seen: "3.2 prevails over 3.1". So too for `Nothing in this clause limits any other provision of this Agreement.`

**2. An invisible character hides a reference or an exception.** Word often leaves a left-to-right mark, U+200E, before a cross-reference's number. It's written `<LRM>` here.
- Input: `2.1 Subject to clause 3.1, liability is capped.` and `3.1 Subject to clause <LRM>2.1, it shall pay.`
- Right: the two conflict, and Review lists their circle. The mark isn't a word, and she can't see it.
- Seen: "3.1 prevails over 2.1". `Subject to clause <LRM>2.9` isn't listed as a reference to nothing, and `3.1 ANY (other than clause <LRM>2.2), it shall pay.` gives "3.1 prevails over 2.2", against SPEC.md.

**3. A contents page turns the contract into a schedule, and hides its circles.**
- Input: `2.1 Subject to clause 3, liability is capped.` and `3.1 Subject to clause 2, it shall pay.` End the contract with `Schedule 1 Services⏎1. Hosting is daily.` Begin it with `CONTENTS⏎1. Licence⏎2. Liability⏎3. Fees⏎Schedule 1 Services⏎PARTIES⏎1. Acme Limited.⏎2. Beta Limited.`
- Right: Review lists the circle, as it does without those first lines.
- Seen: 2.1 is called "Schedule 1 para 2.1", and yields to the contents page's line 3. "Nothing ranks 2 against 3".
- It also happens with no parties if the entries end in stops, as `1. Licence.` does, and with entries such as `Section 1.1 Cap. 1` above `Exhibit A Services`.

**4. Where a PDF breaks a line decides whether a priority is found.** Each of these should read as it does on one line.
- Input: `2.1 LIABILITY IS CAPPED AT THE FEES PAID, EXCEPT AS PROVIDED IN⏎SECTION 2.2.` and `2.2 Subject to Section 2.1, fraud is uncapped.`
- Right: the two conflict, and Review lists their circle.
- Seen: "Nothing ranks 2.1 against 2.2". `2.1 LIABILITY IS CAPPED AT THE FEES PAID, SUBJECT TO⏎SECTION 3.1 AND TO APPLICABLE LAW.` has no link either.
- Nor has `2.1 Except as otherwise provided herein, the Supplier and the⏎Customer have capped liability.`
- `2.1 Regardless of any other provision of the⏎Agreement, liability is capped.` against `3.1 ANY, it shall pay.` gives "3.1 prevails over 2.1", where SPEC.md wants a conflict.
- After `1.1 The Supplier grants a licence.⏎Schedule 1 (Services) describes the software and the uses that are⏎licensed.`, every later clause is in Schedule 1, so 3.1 is called "Schedule 1 para 3.1".

**5. A second list takes the force of the first, so its priority is reversed.**
- Input: `3.1 The fee is subject to:⏎(a) clause 1.1; and⏎(b) clause 2.1.⏎The refund applies notwithstanding:⏎(a) clause 2.2; and⏎(b) clause 3.2.`
- Right: 3.1 prevails over 2.2, as it does with a blank line before "The refund". README.md gives each item the force of the words that open its list.
- Seen: "2.2 prevails over 3.1". All four items are read as yielding.

**6. A page's number or footer hides a priority.**
- Input: `2.1 ANY, liability is capped.` and `3.1 The Customer shall pay, notwithstanding any other⏎Page 3 of 9⏎provision of this Agreement.`
- Right: a conflict (SPEC.md), or else a reading to check. The page itself tells her to copy from a PDF.
- Seen: "2.1 prevails over 3.1". And `3.1 The Customer shall pay, subject⏎⏎7⏎⏎to clause 2.1.` only mentions 2.1.

**7. A priority is given to a clause that doesn't have its words.**
- Input: end the contract with `⏎THE SCHEDULE⏎⏎Notwithstanding clause 2.1, credits are uncapped.`
- Right: nothing ranks 3.2, the clause on interest, against 2.1.
- Seen: "3.2 prevails over 2.1". So too under the title `EXHIBIT “A”`, and `Subject to Exhibit “A”` is no link.
- `1.1 In this Agreement:⏎“Charges” means:⏎(a) the fees; and⏎(b) the expenses.⏎“Losses” means all losses, subject to clause 2.1.` gives "2.1 prevails over 1.1(b)", which is the expenses, and "Nothing ranks 1.1 against 2.1".
- In `1.1 The credits are:⏎Uptime Credit⏎99.9 0%⏎99.5 5%⏎Notwithstanding clause 2.1, credits are uncapped.`, with tabs between the columns, "99.5 prevails over 2.1" and 1.1 doesn't.

**8. A priority that's denied or only supposed is taken as stated.**
- Input: `3.1 Nothing in this clause means that clause 2.1 does not apply.`
- Right: 3.1 doesn't override 2.1. README.md makes a denial a mention, and a reading to check.
- Seen: "3.1 prevails over 2.1". So too for `If a court finds that clause 2.1 does not apply, the Customer shall pay.` And `The Customer shall not argue that clause 2.1 overrides clause 2.2.` gives "2.1 prevails over 2.2".

**9. A number with a hyphen ranks the wrong clause.**
- Input: `3.1 Subject to Exhibit A-9, it shall pay.`, in a contract that ends with `Exhibit A Services⏎Hosting is daily.`
- Right: a reference to nothing, which ranks nothing.
- Seen: "Exhibit A prevails over 3.1". `Exhibit A-1` gives the same where the contract has both A and A-1.
- With a 2.3 added, `1.1 Subject to clauses 2.1-3, …` gives "3.1 prevails over 1.1", though it means 2.1 to 2.3.

**10. Subclauses are lost, or put under the wrong clause.**
- Input: `2.1 Cap. (a) Notwithstanding clause 3.1, liability is capped.⏎(b) Subject to clause 3.1, refunds are due.` That's a usual American layout.
- Right: (b) begins a line, so it's a clause, as README.md says.
- Seen: there's no 2.1(b). Review lists a reference to it as missing, and tells her to "edit the text so that it begins a line". The words of both items are taken as 2.1's, so Review lists a circle with 3.1.
- `2.2 It pays for:⏎(a) data:⏎(i) lost:⏎(aa) by fire; or⏎(bb) by flood; and⏎(b) fraud.` puts (aa) outside 2.2(a). So `3.1 Subject to clause 2.2(a), …` gives "Nothing ranks 3.1 against 2.2(aa)", against SPEC.md's rule on subclauses.
- In the GPL 2, section 3's a), b) and c) aren't clauses, though section 2's are.

**11. Two usual forms of "notwithstanding" are missed.**
- Input: `2.1 ANY, liability is capped.` and `3.1 It shall pay, any other provision of this Agreement notwithstanding.`
- Right: a conflict, with both quoted (SPEC.md).
- Seen: "2.1 prevails over 3.1". `3.1 It shall pay, clause 2.1 notwithstanding.` only mentions 2.1.
- `2.2 Exceptions.⏎Notwithstanding the foregoing, fraud is uncapped.` has no link. On one line, it overrides 2.1 and is a reading to check.

**12. Clauses that are there are called missing.**
- Input: the GPL 3, which cites its 6(b) and 6(d) as "subsection 6b" and "subsection 6d".
- Right: neither is a reference to nothing.
- Seen: Review lists both, with "The contract has no clause 6b." Likewise `Subject to subsection 2.2b` doesn't rank 2.2(b).

**13. A plain text file is refused as not being one.**
- Input: drop on the paste form a .txt file in Windows-1252 that has a curly apostrophe (the byte 146). Word on Windows saves plain text in that encoding.
- Right: it's read, or she's told that the encoding is the trouble.
- Seen: "That isn’t a plain text file." She can still paste its words.

### For the owner to decide
Each of these could fairly be meant, but could hurt a user.

- **The usual carve-outs from a cap give a poor answer, with no doubt shown.** `2.1 Liability is capped. Nothing in this Agreement limits the Supplier's liability under clause 2.2.` gives "2.1 prevails over 2.2", by README.md's rule for "Nothing in this Agreement". A lawyer would say the opposite. "The limit in clause 2.1 shall not apply to claims under clause 2.2", in a third clause, leaves 2.1 and 2.2 unranked.
- **The memo forgets a broken reference once she corrects it.** If she points "Subject to clause 1.9" at 1.1, the memo says "No contradictions or references to nothing were found", and doesn't mention her correction. The contract still says 1.9, so its drafter never hears of it.
- **A number that's typed but not picked is dropped.** If she types `2.2` in Except and clicks "Save reading", the exception is lost, and the link is marked "Confirmed".
- **A form that's open in a second tab overwrites the first tab's correction** to the same link, with no question. The text form does ask.
- **A link that she added can carry over to another contract.** It does after "Paste a contract" if the new one has the same sentence under the same number, such as "2.1 Notices shall be in writing", and then ranks unrelated clauses.
- **Compare can pick the wrong clause.** Typing `2.2 (a)`, with the space, or a `Schedule 9` that isn't there, and then Enter, picks a clause that cites it.
- **An appendix that follows a schedule's paragraphs isn't part of that schedule,** so "Subject to Schedule 1" doesn't reach it.
- **Some wording is taken too widely, with no doubt shown.** "Notwithstanding anything to the contrary above" overrides later clauses too, and "clauses 2.1 and 2.2 are subject to clauses 3.1 and 3.2 respectively" puts 3.2 over 2.1.
- **Some things go unlisted.** "Subject to clause ___" isn't a reference to nothing, though "clause [●]" is. An order of precedence that comes before the first clause is ignored, as README.md says, but the page gives no sign of that.
- **A chain of 1,300 steps** took 111 seconds to paste, compare and review, much as README.md warns. A real contract is unlikely to have one.
