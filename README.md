# Subject to Which Clause

This web page shows a lawyer which clause of a contract prevails over which, and where the priorities contradict each other. You paste a numbered contract, and the page follows phrases such as *subject to* and *notwithstanding*, and any order of precedence. It has no server, so the contract never leaves your browser. It goes by set English phrases, so it will miss or misread some wording, and it isn't legal advice.

## Running it
It's written in Stet, whose pages are experimental, and it has been tried only in Chromium. Run these from the project's top folder.

    stet run --watch    # serves it at http://127.0.0.1:8080
    stet test           # some of the page's tests need Chromium
    stet prove
    stet release        # writes the site to site/dist

## What's proved, and what's only tested
Each reference that the page finds is a *link*, which yields to some clauses, overrides them or only mentions them. An *order* of precedence is a list of *tiers*. A *reading* is what the page, or your correction, takes a link or an order to mean.

**The ranking is proved, but reading the words is only tested.** So if the page misses a name or an exception, it can give a wrong verdict and still say "Nothing to settle". [Limits](#limits) lists the known cases.

The proofs begin with the clauses and the readings, and end with the answers that the page is given to draw. They show that:
- A link includes the subclauses of what it names, unless they're excepted, and a mention ranks nothing. Two separate claims to override everything are a conflict, unless one excepts the other. An order never changes a verdict that the links give.
- Every link and order that was found is there, with your reading if you saved one. The only others are those that you added. Each correction is either in use or listed as no longer applying, and saving one changes no other.
- A link ranks just the clauses that its reading gives, and general wording gives way just as [its rule](#general-wording) says. A clause is in the tier that names it most closely, and in no tier that doesn't name it.
- Each step of a chain rests on a reading. One clause is said to prevail only if no chain leads the other way, and two are unranked only if no chain and no order ranks them.
- Compare and the margin give the same answer for every two clauses, and what Compare says about subclauses, orders and wording that gave way is true. Follow puts a clause above or below another only if that link ranks them so.
- Every conflict, circle, missing number and departure that Review lists is real. There's something to settle whenever two clauses conflict, or a reading has a number that no clause has. Every link in a circle is quoted, and every doubted reading is listed until you confirm or correct it.

The proofs are about calls that finish, so it isn't proved that the page never panics or hangs. That a chosen clause is in the contract, and that two being compared are different, is checked on every call.

These are only tested:
- Dividing the text into clauses, nesting them, and finding and reading links and orders. That includes which clauses general wording names, and which kind of schedule a clause is in. The tests generate lists, exceptions, layouts and jumbles of words.
- The whole way from text to answers, which is compared with two slow models. One has links and corrections, and the other has schedules and orders. Neither has Articles, or numbers that are used twice.
- Which words a correction is saved for, and which corrections an edit deletes.
- That quotations are exact, that a chain is a shortest one, that Follow leaves out no priority and shows none that wholly gave way, that Compare lists no subclause needlessly, and that a sound contract gets "Nothing to settle".
- Everything that's drawn, saved or downloaded, including undo and two tabs that save at once.

## A worked example
The page opens on an invented contract. Click **Paste a contract**, paste this one, and click **Read it**.

    1. Liability
    1.1 Liability is capped at the Fees.
    1.2 Notwithstanding clause 1.1, lost data is uncapped.
    2. Refunds
    2.1 Subject to clause 1.1, the Supplier shall refund the Fees.
    2.2 Subject to clause 2.3, refunds are paid monthly.
    2.3 Subject to clause 2.2, credits are set off under clause 4.

Open **Compare**, and choose two clauses.

| Clauses | Compare's verdict | The line under it |
|-|-|-|
| 1.2 and 2.1 | 1.2 prevails over 2.1 | It takes a chain of 2 steps. |
| 2.2 and 2.3 | 2.2 and 2.3 conflict | The wording puts each above the other, so it doesn’t settle which prevails. |
| 1.1 and 2.2 | Nothing ranks 1.1 against 2.2 | No chain of wording, as it’s read here, leads from either to the other. |

The first verdict's chain quotes 1.2 and then 2.1, and marks the words "Notwithstanding clause 1.1" and "Subject to clause 1.1".

Now open **Review**, which says "2 things to settle". Under "Circular priority" it says "2.2 over 2.3 over 2.2", and under "References to nothing" it says "The contract has no clause 4."

## What the page shows
- **Follow.** Click a clause's number to see what prevails over it, what yields to it, what only mentions it, and its tier in each order that has it. The margin ranks the other clauses against it, says "by order" where that's the ground, and a click there shows why.
- **Compare** shows the chain or the order that ranks two clauses, any order that the chain goes against, and any general wording that gave way between them. Unless one clause is part of the other, it also lists the subclauses that rank differently. Any other two subclauses rank as the closest entry that includes them does, or else as the two clauses do.
- **Review** lists the *things to settle*, which are conflicts, circles and references to nothing. A circle may have no entry of its own if all of its links are quoted already. Then come the *readings to check*, which the page is unsure of, and departures from an order. All of those download as a memo. It also lists any correction that no longer applies.
- **All links** draws every priority across the contract, and lists every link and order.

## Rules that must always hold
These are about the clauses and the words as they've been read.

1. A reference to a clause, an Article or a Part includes its subclauses, unless they're expressly excepted.
2. A mere mention never establishes priority.
3. Two clauses that each claim to override everything are shown as a conflict, with their exact words quoted.
4. An order never changes a verdict that the links give, and never hides or adds a conflict or a circle among them.
5. A tier includes the subclauses of what it names, unless they're excepted or more closely named. A clause that it merely mentions gains nothing.
6. Compare, the margin and Review agree about every two clauses.
7. A link never gives way for a clause that it names, or any part of one, so a circle made only of such links is still listed.
8. General wording gives way only between two clauses that the links, as they're written, put in a circle together.

## The other rules
Each is for the phrases and layouts that it gives, and words that differ from those may be among the [limits](#limits). A reading that's marked (check) is a reading to check.

### Ranking
- Words in a clause speak for the whole of it and for its subclauses, even if they qualify only one sentence.
- Priority carries along a chain. So a clause that one link excepts may still be ranked by way of another, and Compare then shows both the chain and the exception.
- Two claims to override everything don't conflict if one excepts the other, as "but subject to clause 4" does, or if they're the same words, as in "clauses 1 and 2 override everything". Otherwise they do, even if one clause is part of the other, and the outer one's claim then doesn't speak for the inner.
- A priority that names clauses but ranks no two, such as "subject to clause 5" in clause 5, is a reference to nothing.

### General wording
*General wording* is a link that refers to every other clause, with or without exceptions. It may yield or override, and may have been found, corrected or added.

- It gives way rather than make a circle. So it doesn't rank two clauses that the links, as they're written, put in a circle together, though it ranks all the others. Nothing ranks two clauses that are each "subject to this Agreement", and "notwithstanding clause 2.1" prevails over a 2.1 that applies "notwithstanding any other provision".
- Two claims to override everything don't give way to each other, and nor do the subclauses that they speak for. Each gives way for any other clause in their circle.
- Chains, departures, the margin, Follow, Review and the memo go by the ranking that's left. Giving way is neither a thing to settle nor a reading to check. Where wording gave way for only some clauses, Follow says so, and lists them.
- It names a clause, for rule 7, in "clause 2.1 and the other terms of this Agreement", "any other provision, including clause 2.1" and "this Agreement, and in particular clause 2.1". It doesn't name one that's mentioned elsewhere in the sentence.

### Orders of precedence
An order is the fallback. It ranks two clauses in different tiers only where no chain ranks them either way, and it's never a step in a chain. If two orders rank such a pair opposite ways, the pair conflicts, and those orders are one thing to settle. A link that itself puts a clause above one from a higher tier is a *departure*, which is listed once, and isn't a thing to settle.

**What an order is**
- A list is an order if it's introduced as an order of precedence or priority, or if what's "higher in the list" has priority. So it is if the parts prevail, or a conflict is settled, "in the following order", and some item names a clause.
- "Higher in the list" may follow its list, in the same clause, or in the next if that cites it. An order whose list isn't found has no tiers (check).
- Each item is a tier, highest first unless the order is called "ascending". One that says "lowest first" or "increasing" is still read highest first (check).
- Items may be subclauses, or have letters, bullets, semicolons or only commas, on one line or several. With only commas, a last "and" begins the last tier.
- A sentence is an order of two tiers if it ranks "the clauses" or "the body" against any schedules, or "this Agreement" against "the Schedules". Settling a conflict doesn't make it a reading to check, but "the latter" does, and so does an "unless" or an unread exception at its start or its end.
- An order that follows "save that", "except that", "provided that" or "but" is an exception to its clause's earlier orders. They stand, less the schedules that it names by number. A clause's lettered items are part of it, but 3.1 and 3.2 are two clauses, whose orders can conflict.

**What's in a tier**
- It has just what its item begins by naming, less any exception. That may join several names, as "the clauses and Schedule 1" does. A name may be numbers, "this Schedule" or a group.
- The group "the clauses", "the body of this Agreement" or "this Agreement" is everything outside the schedules, and so is "this Order Form" (check). "The Schedules" or "any Schedule" is every Schedule, and likewise for Exhibits, Annexes, Appendices and Attachments. A group takes in new clauses, even after you've changed the order, and one that the contract has none of is empty.
- "The other Schedules" leaves out a schedule that the same clause has already ranked by number, in an order or a link.
- Any other item, such as "the Order Form" or "the cap in clause 2.1", is an empty tier (check). The remaining tiers still rank.
- A clause belongs to the tier that names it most closely, and of those, to the highest. A number is closer than a group, and a part's number is closer than the whole's. A range is as close as each of its numbers.
- The words that name a tier aren't also a link, even once you've said that they're no order, though their missing numbers stay listed, one entry for each tier. Other references in an item or in the opening words are links.

### Clauses and numbers
- A clause begins a line with its number, such as `9`, `9.1`, `9.1a`, `(a)`, `Section 9`, `Article IX`, `Schedule 1` or, in a schedule, `Part 2`. A Roman numeral needs such a word before it. A clause's subclauses are the more deeply nested clauses that follow it.
- Sections in an Article, and paragraphs in a Part, are its subclauses. Where they have numbers of their own, they're named as "Article 2 Section 1" and "Schedule 1 Part 2 para 1", and that Article as "Article 2". One that has 2.1 and 2.2 is just "2".
- A short line with no stop is a heading or a title, unless something shows that it runs on. That may be a verb or words of priority in it, a last word such as "the" or "of", or a next line that no sentence could begin as. So "2.1 No Customer", above "Claim is subject to clause 2.2", is a heading, and its "No" isn't read. Join such lines with Edit text.
- A number that begins a line in the middle of a sentence begins no clause if the contract's numbers run on better without it. An "(a)" there may still be taken for an item.
- A word that's hyphenated across lines is read whole, and a character that can't be seen changes no reading.
- A quotation is a slice of the pasted text, with unusual spaces and Markdown's marks at the start of a line made plain, and invisible characters left out. The memo and All links also close up line breaks and runs of spaces, and "…" stands between a list's opening words and an item on another line.

### What a reference names
- A number that no clause has is a reference to nothing, in a link or a tier. So are "clause [●]" and Word's "clause Error! Reference source not found".
- A bare number means the one in the same Article or Part, if there is one. Otherwise it means each that has that number (check, if there are several). But in a schedule, "clause 1" is the contract's if the contract has one. A Part with no schedule is that of the schedule it's cited in (check, if there's none).
- In a link, "the Schedules", "the Exhibits" and the like name them all, before words of priority or after them. "The other Schedules" leaves out the one that they're ranked against. If the contract has none, that's a reference to nothing.
- "This" and a capitalized name, such as "this DPA", means the whole contract, unless it's a word for a part, such as Section. In a sentence that's all in capitals, the name needs a word such as AGREEMENT, or has to follow IN or OF. As a subject, any but "This Agreement" and "This Contract" is a reading to check, and one that doesn't mean the contract means the clause that it's in.
- "The other provisions of this clause" and "except as otherwise provided in this Section" mean the top-level clause that they're in, or the schedule's paragraph (check). In that clause's own words they only mention it.
- A section of another document, such as a statute, is a mention, and isn't a reference to nothing. "Section 2 and section 3 of the Act" are both the Act's (check, if that would have ranked something). The first stays this contract's if the words differ, as in "clause 2 and section 3 of the Act", or if only it has a dot. So does the 2.1 of "Section 2.1 and Section 3 of Exhibit A", if the exhibit has no 2.1.
- Where words of priority govern a number that this contract has, and "of" or "in" and a document's name follow, whose clause it is has to be guessed (check). "Clause 2 of the Lease" and "Section 2 in the Order Form" are taken as this contract's, and "Section 2 of the Master Services Agreement" as another's. "Of this…" and "of the Agreement" aren't doubted. After "in the", most capitalized names are taken for documents.

### Lists, exceptions and examples
- A list or a range means the same whether "clause" is written once or before each number.
- A list stops short of a clause that begins a new statement, as in "subject to clause 2.1 and clause 2.2 applies to refunds". A last "clause" that has only a comma before it, and more words after it, is taken to begin one too.
- A list also ends at words such as "and, for fraud,", at brackets that have words of priority, and at an example's that have a semicolon (check, if it seems to go on).
- A list may follow a colon, have semicolons, or be lettered, on one line or several. Each item that begins with a clause's number takes the force of the opening words, for the clause that they speak for, and is quoted with them. Other items only mention, and one such as "the cap in clause 2.1" is a reading to check. But an item "any other provision" after "notwithstanding" still overrides everything.
- Words of priority that begin a line after a list's last item are that item's (check), unless the layout gives them to the whole list, as a blank line after a lettered item does.
- Any clause in a list may have its own bracketed exception, in which "thereof" means that clause. What's excepted is left out of the whole link, even if another part of the list names it.
- In a link or a tier, an exception counts with brackets or without, after "including", across an aside such as "however", and in the words "aside from". A clause is wholly excepted even if that's put in roundabout words, as in "(other than in respect of clause 2.1)", or after an aside that may narrow it, such as ", for fraud," (check).
- In a link or a tier, a list goes on after an example in brackets, so "subject to clause 3 (including clause 3.2) and clause 1.1" yields to 3 and 1.1. The brackets may open with "including", "which includes", "such as", "for example", "for instance", "e.g.", "in particular" or "particularly". The example is then no link of its own, and gains no rank. But general wording names it, a list of exceptions excepts it, an exception in it counts, and a missing number is listed.

### Words of priority
- "Unless clause 2 provides otherwise", "subject as provided in" and "except as provided in" yield. So do "except under" and "except in accordance with", and the same with "save". But in "subject to clause 2 (except under clause 2.3)", or in a tier, those only make an exception.
- "Without prejudice to" and "without limiting" are mentions (check).
- What's said not to be subject to a clause overrides it, and what's said not to override a clause only mentions it (check). "Neither clause 1 nor clause 2 shall apply" overrides both.
- "Its obligations under clause 1.1 are subject to clause 2.1" is read as being about the clause that it's in, though it may be about 1.1. So it's a reading to check where a number has a verb such as "is" or "shall" straight after it, words of priority follow before any semicolon, and another clause is taken as their subject.
- "The latter prevails" and "the former prevails" settle a conflict as if that clause were named (check).
- A clause that's said to prevail, with no "over", overrides what that sentence's "notwithstanding" refers to, and the clause that says so gains nothing. With only "in the event of any conflict", first or last, it overrides every other clause. Each is a reading to check, unless it's just "this clause" and no conflict is mentioned. A "notwithstanding" in another statement, as in "…it shall pay, and clause 2.1 shall prevail", still speaks for its own clause.
- Where a sentence hands priority to another clause in that way, or by protecting someone's rights under it, what the sentence is "subject to" is excepted. That fails if the link is a reading to check for some other reason, such as a roundabout exception.

### "Nothing in…"
- "Nothing in this Agreement" overrides everything if its own verb is one such as "limit" or "exclude", after any number of words that the page can follow. With any other verb, as in "transfers any rights, excluding the licence", it ranks nothing.
- If it protects just someone's rights, obligations, duties, remedies or liability under a clause, that clause prevails (check). If it cites a clause and protects other things too, as "liability for fraud or under clause 3.1" does, the clause with the words prevails (check). But "liability under clause 2.3 or for fraud" is read as naming 2.3 (check).
- Rights "under this Agreement", by any of its names, name no clause, and the link reads as it would without those words (check). So "Nothing in this clause 3 limits its obligations under this Agreement" prevails over just the rest of clause 3. There's no doubt after "Nothing in this Agreement", or where the words run on, as with "for fraud". In an order, "this Agreement" is still the body.
- "Its other rights under this Agreement" and "its rights under any other provision" do mean every other clause, as do "remaining", "the rest", "otherwise" and "elsewhere". "The other party's rights" and "its duty to pay other sums" don't.
- A clause that says it limits no other provision yields to every other clause. That's a reading to check if it's put as "This clause does not limit…" or "limits no…", or as someone's rights under them.

### Corrections and saving
- Click a link's or an order's marked words to confirm or correct it. You can move an order's tiers, change what they have, or say that it's no order. *Add a link* and *Add an order*, at the foot of Follow, put one on a sentence that you choose.
- A link or an order that names two clauses which have the same name is a reading to check, until you confirm or correct it.
- A reading that you change keeps just the clauses that you gave it. One that you make general lets go of them, unless it was general wording that named clauses already.
- One contract and its corrections are saved in the browser. A correction stays with its words until their sentence or their clause's number is edited. For a link in an item on its own line, that sentence is just the item's, and for an order it runs from the opening words to the last item. A confirmation also goes if an edit changes what its words mean, as a new clause in a range does.
- A sentence that's repeated word for word under the same number shares one correction, and a link that's added to it rests on the first.
- A correction is listed as no longer applying, until you dismiss it or next change the text, if another tab changed its sentence. So it is if the page now reads more or fewer of its words, reads them as an order's, or names its clause by an Article or a Part.
- Of the corrections that older editions saved, one from the first edition is listed as no longer applying, though a link that was added in it still applies. One whose sentence had an invisible character is listed so too. One that names another clause by a number that now has an Article or a Part is a reference to nothing. General wording that was saved without its named clauses names none, until you go back to the page's reading.
- Undo takes back corrections and changes of text, until the page is reloaded or another tab makes a change. The text form asks before Escape or a reload discards an edit, and before it replaces text that another tab has changed.

## Limits
The page shows no doubt about these, unless a line says so. Correct the reading by hand, or mend the layout with Edit text. A line marked (question) is as it was built, and is open for the owner to decide.

**Layout that's misread**
- The page doesn't read defined terms, or text before the first clause. It gives no sign of an order that's there (question).
- A contents page that lists a schedule can put the whole contract in that schedule, if its entries end in stops or numbered parties follow it.
- A page's number or footer in the middle of a sentence hides its priority.
- A schedule is missed if its title is "THE SCHEDULE" or "EXHIBIT “A”", or comes straight after a long line with no stop, such as a signature line. Its words then go to the clause before. An appendix isn't part of the schedule that it follows (question).
- An "(a)" in the middle of a line begins no clause, and nor does the "(b)" after it. An "a)" may be missed, and an "(aa)" under an "(i)" is put outside its "(a)".
- A table's row that begins with a number such as 99.5 becomes a clause. A definition that follows another's lettered list goes to that list's last item.
- An order whose items are "1." and "2." on lines of their own is found without its tiers, as a reading to check.

**Clauses that a reference misses or mistakes**
- "Subject to clause 2 (except under clause 1.1) and clause 3.2" doesn't yield to 1.1.
- "Notwithstanding any other provision and clause 1.1" overrides only 1.1.
- A list loses its later members in "clauses 2.1. and 2.3.", in "Section 2.1, Liability, and Section 2.3", and after something that's no clause, such as "applicable law" or "the Order Form". A list within a list's item only mentions its clauses.
- A list takes in a new statement whose verb the page doesn't know, as in "subject to clause 2 and clause 1.1 governs refunds". A second lettered list, with no blank line before its opening words, takes the force of the first.
- General wording doesn't name an example that's lettered, has no "clause", or follows "particularly", "as well as", a dash or "or any Order Form". Nor does it name one in roundabout words, such as "including the rights granted by clause 2.1" (question). So it may give way for that clause and hide a circle, unless you make the mention a priority.
- An exception that follows "including" and names no clause, such as "but excluding the price list", is ignored.
- "Exhibit A-1" is read as Exhibit A, and "clauses 2.1-3" as running to clause 3. "Subsection 6b" doesn't find 6(b), and is called missing. "Clause ___" isn't listed as missing, and in a schedule "clause 1 above" is the body's (questions).

**Priorities that are missed**
- These rank nothing: "shall in no event apply", "shall not, however, apply", "neither clause 1 nor clause 2" with any verb but "apply", a "notwithstanding" that ends its sentence, and "notwithstanding the foregoing" on the line under its clause's heading.
- Nor does a subject that ends with an example, as in "clause 2 (including clause 2.1) shall not apply", or a "latter" whose clauses are in an earlier sentence.
- "Nothing in this Agreement" is missed where the way to its verb is unusual, since the page tells a verb from a noun only by the small words around it.
- A saving that's meant for every other clause, but says only "its rights under this Agreement", doesn't reach them, and may be listed as a reading to check. "Clause 2.1 shall not apply to claims under clause 2.2", in a third clause, leaves those two unranked (question).

**Priorities that reach too far**
- One that's denied or only supposed is taken as stated, after "nothing in this clause means that", "if a court finds that" or "shall not argue that".
- "Any provisions relating to termination" is taken as every other clause. So are "anything to the contrary above" and, in a schedule, "anything in this DPA" (questions).
- "Respectively" is ignored, and two subclauses that are each "subject to the other provisions of this clause 2" are listed as a circle (questions).
- One circle can cost a cap its priority over the whole contract, as when it overrides everything but is subject to a clause that yields to everything (question).

**Orders**
- "With later items prevailing" and "from low to high" are read highest first.
- An order ranks its tiers for every purpose, despite "for data protection" or an "except as…" before its list (question).
- These are missed: a list that's called an order only afterwards (question) or by its heading, an order within a tier, and what an item adds in passing, as "this Agreement (including the Schedules)" does.
- So is a sentence whose side is only a pronoun, or that opens with its words of priority, as in "Notwithstanding the clauses, Schedule 2 applies" (question). In "except Schedule 2, which takes precedence", that schedule is only excepted.

**Corrections and forms**
- A correction to a list's item outlives an edit to the opening words on an earlier line, even one that reverses them.
- A text file in Windows-1252 is refused as not being plain text, though its words can be pasted.
- A link that you added keeps its numbers when the contract is renumbered, and carries over to another contract that has the same sentence under the same number (questions).
- "Paste a contract" drops corrections without counting them. The memo forgets a broken reference once you've corrected it (questions).
- In a link's form, ticking "Every other clause" drops the clauses that were named, and a number that's typed but not picked is dropped. A form in a second tab overwrites the first tab's correction without asking. Typing "2.2 (a)" or a missing "Schedule 9" in Compare can pick a clause that cites it (questions).

**Speed**
- In the test browser, a generated contract of 1,500 clauses, nearly all with a priority, took about four seconds to paste and review, and 21 orders added about two. One with 300 clauses that are "subject to this Agreement" took about seven. Compare took about two minutes on a chain of 1,300 steps (question).

## The code
| In site/src | What it has |
|-|-|
| reading/ | From text to clauses, references and orders. [Its map](site/src/reading/README.md) says where to begin. |
| rules/ | What wording ranks, where it gives way, chains, conflicts, tiers and departures, with their proofs |
| contract/ | Corrections, the review list, and what each tab shows. promises.stet and order_promises.stet have the main claims. |
| desk, focus, correcting, screen | The page's state |
| views/ | The page |

A rule's tests are in a file that's named for it, mostly in contract/. Shared helpers are in files that have no tests: each helpers.tests, and contract/'s fixtures.tests and list_styles.tests. The slow models are model.tests, with drafting.tests, and order_model.tests. Keep those and the spec functions apart from the code that they check.

It uses Stet's look, panes, tree_view, data_table, sortable, undo, uploads, icons, dialog, tabs, combobox, toasts and tooltips. It leaves out zoomable, since both drawings fit their pane; code_view, since a contract is prose with words to click; and menus and shortcuts, since there are few enough commands for each to have a button.
