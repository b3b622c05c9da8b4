# Subject to Which Clause

A contract browser that follows phrases such as *subject to* and *notwithstanding*, and the contract's order of precedence, to show which clause prevails, and where the priorities contradict each other. It's a web page with no server, so a contract never leaves the browser. It's written in Stet, whose pages are experimental, and has been tried only in Chromium.

    stet run --watch    # serves it at http://127.0.0.1:8080
    stet test           # some of the page's tests need Chromium
    stet prove
    stet release        # writes the site to site/dist

## Using it
The page opens on an invented contract. **Paste a contract** replaces that with your own, in which each clause begins a line with its number, such as `9`, `9.1`, `9.1a`, `(a)`, `Section 9`, `Article IX`, `Schedule 1` or, in a schedule, `Part 2`.

- **Follow.** Click a clause's number to see what prevails over it, what yields to it and what only mentions it, and its tier in each order that has it. The margin ranks the other clauses against it, says "by order" where that's the ground, and a click there shows why.
- **Compare.** Choose two clauses to see the chain of wording or the order that ranks them, and any subclauses that rank differently. A chain that goes against an order is shown with that order, and any general wording that gave way between the two is quoted. Two subclauses that aren't listed rank as the closest entry that includes them does, or else as the two clauses do. None are listed if one of the two clauses is part of the other.
- **Review** lists conflicts, circular priorities, references to nothing, readings that the page is unsure of, and departures from the order. Those download as a memo. It also lists any correction that no longer applies.
- **All links** draws every priority across the contract, and lists every reference and every order.
- **Correct** a link or an order by clicking its marked words. If the page missed one, use *Add a link* or *Add an order* at the foot of Follow.

One contract and its corrections are saved in the browser. A correction stays with the words that it was made for, until their sentence or their clause's number is edited. A sentence that's repeated word for word under the same number shares one correction, and a link that's added to it rests on the first. A confirmation also goes if an edit changes what its words mean, as a new clause in a range does. A reading that you changed keeps just the clauses that you gave it.

If another tab changed a correction's sentence, or the page now reads more or fewer of its words, or now names its clause by an Article or a Part, it's listed in Review until you dismiss it or next change the text. One that names another clause by such an old number is listed as a reference to nothing. A correction that the page's first edition saved is listed as no longer applying, though a link that was added in it still applies. So is one that was saved with an invisible character in its sentence, before the page left those out. Undo takes back corrections and changes of text, until the page is reloaded or another tab makes a change. The text form asks before Escape or a reload discards an edit, and before it replaces text that another tab has changed.

## The rules that it keeps
1. A reference to a clause, an Article or a Part includes its subclauses, unless they're expressly excepted.
2. A mere mention never establishes priority.
3. Two clauses that each claim to override everything are shown as a conflict, with their exact words quoted.
4. An order of precedence never changes a verdict that the links give, and never hides or adds a conflict or a circle among them.
5. A tier of an order includes the subclauses of what it names, unless they're excepted or more closely named. A clause that it merely mentions gains nothing.
6. Compare, the margin and Review agree about every two clauses.
7. A link never gives way for a clause that it names, so a circle made only of such links is still listed.
8. General wording gives way only between two clauses that the links, as they're written, put in a circle together.

Where the brief is silent, these were decided:
- Words in a clause speak for its subclauses too, and for the whole of the clause even if they qualify only one sentence.
- Priority carries along a chain. So a clause that one reference excepts may still be ranked by way of another, and Compare then shows both the chain and the exception.
- General wording gives way rather than make a circle, as the next section says.
- Two claims to override everything don't conflict if one excepts the other, as "but subject to clause 4" does. Otherwise they do, even if one clause is part of the other, and the outer one's claim then doesn't speak for the inner.
- A priority that names clauses but ranks no two, such as "subject to clause 5" or "clause 5 is subject to this clause" in clause 5, is listed with the references to nothing.
- "Nothing in this Agreement" overrides everything if its own verb is one such as "limit" or "exclude", however many words lead up to that. With any other verb, as in "transfers any rights, excluding the licence", it ranks nothing.
- Where "Nothing in…" protects just someone's rights, obligations, duties, remedies or liability under a clause, it's read as if that clause were named, so that clause prevails. If it cites a clause and protects other things too, as "liability for fraud or under clause 3.1" does, the clause with the words prevails. Either is a reading to check. "Liability under clause 2.3 or for fraud" is read as naming 2.3, and is one too.
- **Rights, obligations or liability "under this Agreement" name no clause,** by any of the contract's names for itself. The link reads as it would without those words, and is a reading to check. So "Nothing in this clause 3 limits the Customer's payment obligations under this Agreement" prevails over the rest of clause 3, and ranks nothing outside it. There's no doubt after "Nothing in this Agreement", or where the words run on, as "under this Agreement for fraud" does.
- That rule's limit is that it goes by the word "other", and not by what the rights are. "Its other rights under this Agreement" and "its rights under any other provision" mean every other clause, as do "remaining", "the rest", "otherwise" and "elsewhere", though "the other party's rights" and "its duty to pay other sums" don't. So a saving that was meant for every other clause, but says only "its rights under this Agreement", has to be corrected by hand. The rule isn't for orders, where "this Agreement" is still the body.
- A clause that says it limits no other provision yields to every other clause. That's a reading to check if it's put as "This clause does not limit…" or "limits no…", or as someone's rights under them.
- "Except under" and "except in accordance with" yield, as "except as provided in" does, and so they do with "save". But in "subject to clause 2 (except under clause 2.3)", or in a tier, they except a part of what's named.
- "Unless clause 2 provides otherwise" and "subject as provided in" yield. "Neither clause 1 nor clause 2 shall apply" overrides both. "The latter prevails" and "the former prevails" settle a conflict as if that clause were named, which is a reading to check.
- A clause that's said to prevail, with no "over", overrides what that sentence's "notwithstanding" refers to, and the clause that says so gains nothing. With only "in the event of any conflict", first or last, it overrides every other clause. Each is a reading to check, except where "this clause" is all that's said to prevail and no conflict is mentioned. A "notwithstanding" in another statement, as in "…it shall pay, and clause 2.1 shall prevail", still speaks for its own clause.
- Where a sentence gives priority to another clause in that way, or by protecting someone's rights under it, what the sentence is "subject to" is excepted.
- "Without prejudice to" and "without limiting" are read as mentions, and are listed as readings to check.
- What's said not to be subject to a clause overrides it, and what's said not to override a clause only mentions it. Both are readings to check.
- A clause that's named in roundabout words inside an exception's brackets, as in "(other than in respect of clause 2.1)", is wholly excepted, and that's a reading to check.
- An exception counts after "including", as in "(including clause 2.1 but not clause 2.3)", across an aside such as "however" or "for the avoidance of doubt", and in the words "aside from". An aside that may narrow it, such as ", for fraud,", makes it a reading to check. The same goes for a tier of an order.
- "Clause [●]", and Word's "clause Error! Reference source not found", are references to nothing.
- "This" and a capitalized name, such as "this Amendment" or "this DPA", means the whole contract, unless it's a word for a part of one, such as Section or Schedule. Where a sentence is all in capitals, the name needs a word such as AGREEMENT, or has to follow IN or OF.
- A word that's hyphenated across lines is read whole, and quoted as it was pasted.
- A sentence that's wrapped reads as it does on one line, except where the layout can't tell it from a heading. The rule there is that **a short line with no stop is a heading, or a schedule's title, unless something shows that it runs on.** That may be a verb or words of priority in it, a last word such as "the" or "of", or a next line that no sentence could begin as, such as one in lower case. So "2.1 No Customer", above "Claim is subject to clause 2.2", is a heading, and its "No" isn't read. Join such lines with Edit text.
- A number such as "Section 2.2" that begins a line in the middle of a sentence begins no clause if the contract's numbers run on better without it. An "(a)" that a line break leaves at the start of a line may still be taken for an item.
- A character that can't be seen, such as a direction mark, a joiner or a soft hyphen within a line, changes no reading, and is left out of quotations.
- Sections in an Article, and paragraphs in a schedule's Part, are its subclauses. Where they have numbers of their own, they're named as "Article 2 Section 1" and "Schedule 1 Part 2 para 1", and that Article as "Article 2". One that has 2.1 and 2.2 is just "2".
- A bare number means the one in the same Article or Part, if there is one. Otherwise it means each that has that number, and is a reading to check if there are several. But anywhere in a schedule, "clause 1" is the contract's if the contract has one. A Part that's cited with no schedule is that of the schedule it's cited in, or else is a reading to check.
- A section of another document, such as a statute, is a mention, and isn't a reference to nothing.
- A list or a range means the same whether "clause" is written once or before each number. So "section 2 and section 3 of the Act" are both the Act's, which is listed as a reading to check if it would have ranked something. The first stays this contract's if the words differ, as in "clause 2 and section 3 of the Act", or if only it has a dot, as in "Section 2.1 and Section 365 of the Code". So does the 2.1 of "Section 2.1 and Section 3 of Exhibit A", if the exhibit has no 2.1.
- A list stops short of a clause that begins a new statement, as in "subject to clause 2.1 and clause 2.2 applies to refunds". A last "clause" that has only a comma before it, and more words after it, is taken to begin one too.
- A list may also follow a colon, have semicolons, or be lettered, on one line or several. Each item that begins with a clause's number takes the force of the words that open the list, for the clause that they speak for, and is quoted with them. Other items only mention, and one such as "the cap in clause 2.1" is a reading to check. But "any other provision" in a list after "notwithstanding" still overrides everything.
- Any clause in a list may have its own bracketed exception, in which "thereof" means that clause. What's excepted is left out of the whole reference, even if another part of the list names it. A list ends at brackets that say more than that about a clause, such as "(except as provided in clause 2.3)", or at words such as "and, for fraud,". It's then a reading to check if it seems to go on.
- A list goes on after an example in brackets, as it does without them, in a link or a tier. So "subject to clause 3 (including clause 3.2) and clause 1.1" yields to 3 and 1.1. The brackets may open with "including", "which includes", "such as", "for example", "for instance", "e.g.", "in particular" or "particularly". An exception in them counts. The example is then part of the list's words, and no link of its own. It gains no rank, though general wording names it and a list of exceptions excepts it, and a missing number is listed. Brackets that also have words of priority or a semicolon say more, and so end the list.

## General wording
*General wording* is a link that refers to every other clause, with or without exceptions. It may yield or override, and may have been found, corrected or added.

**It gives way rather than make a circle.** It doesn't rank two clauses that the links, taken as they're written, put in a circle together. It still ranks all the others. Chains are made from what's left, and a pair that they leave unranked falls to any order of precedence. So nothing ranks two clauses that are each "subject to this Agreement", and "notwithstanding clause 2.1" prevails over a 2.1 that applies "notwithstanding any other provision".

**It never gives way for a clause that it also names,** as "subject to clause 2.1 and the other terms of this Agreement" does, or for that clause's subclauses.

If it gave way between the two clauses in Compare, Compare quotes it and says so. The margin, Follow, Review and the memo go by the ranking that's left. Giving way isn't a thing to settle or a reading to check.

These were decided:
- Two claims to override everything don't give way to each other, since rule 3 comes first. They still conflict, and so do the subclauses that they speak for. Each gives way for any other clause in their circle.
- "Any other provision, including clause 2.1" and "this Agreement, and in particular clause 2.1" name that clause. A clause that's mentioned elsewhere in the sentence isn't named.
- The form for general wording that names clauses shows them, and keeps them unless you take them out. Any other reading that you make general lets go of its clauses. The form used to drop them, so a correction that was saved then names none until you go back to the page's reading.
- Follow leaves out general wording that gave way for the central clause. Where only some of it did, Follow says so, and lists the clauses. A departure from an order is listed only where the link still ranks.

## Orders of precedence
**What an order is.** It's a list that's introduced as an order of precedence or priority, or in which what's "higher in the list" has priority, on one line or several. Each item is a tier, highest first unless the order is called "ascending". A sentence is an order of two tiers if it ranks "the clauses" or "the body" against any schedules, or "this Agreement" against "the Schedules". Any other sentence is read for its links, in which "the Schedules" names them all, before words of priority or after them.

**What's in a tier.** Just what its item begins by naming, with subclauses, less any exception, bracketed or not:
- Clauses, schedules, Parts or paragraphs by number, in lists and ranges. A missing number is a reference to nothing.
- "The clauses", "the body of this Agreement" or "this Agreement": everything outside the schedules.
- "The Schedules" or "the other Schedules": every Schedule. Likewise Exhibits, Annexes and Appendices.

Any other item, such as "the Order Form", is an empty tier, and makes its order one reading to check. The remaining tiers still rank. A clause that several tiers include belongs to the one that names it most closely, so "Schedule 2" beats "the Schedules". If they're equally close, it belongs to the higher.

**How it ranks.** An order is the fallback. It ranks two clauses in different tiers only where no chain of links ranks them either way, and it's never a step in a chain. It says nothing of two clauses in one tier, or of a clause in none. If two orders rank such a pair opposite ways, the pair conflicts, and those two orders are one thing to settle. A link that itself puts a clause above one from a higher tier is a *departure*. It may be deliberate, so it's listed once, and isn't a thing to settle.

**Correcting.** Click an order's words to confirm it, move its tiers, change what a tier has, or say that it's no order. *Add an order*, at the foot of Follow, puts one on a sentence that you choose. These corrections are saved and undone like the others, and stay with their words in the same way. A link's correction whose words are now an order's is listed as no longer applying.

These were decided:
- A list is also an order if the parts prevail, or a conflict is settled, "in the following order", and some item names a clause. An order that's announced with no list to be found is a reading to check. So is one that says "lowest first" or "increasing", which is still read highest first.
- "Higher in the list" may follow its list, in the same clause, or in the next if that cites it. With the list anywhere else, it's an order with no tiers, and a reading to check.
- In an order, "the other Schedules" leaves out a schedule that the same clause has already ranked by number, in an order or a link. A clause's lettered items are part of it, but 3.1 and 3.2 are two clauses, whose orders can conflict.
- An order that follows "save that", "except that", "provided that" or "but" is an exception to its clause's earlier orders. They stand, less the schedules that it names by number.
- Items may be subclauses, or have letters, bullets, semicolons or only commas. With only commas, a last "and" begins the last tier. A list's words run from its opening sentence to its last item, so editing any of that has it read afresh.
- A tier may join several names, as "the clauses and Schedule 1" does. It may be "this Schedule", "any Schedule" or "the Attachments". A group that the contract has none of is just empty. "The cap in clause 2.1" only mentions that clause, and "this Order Form" is the body, as a reading to check.
- A number is closer than a group, and a part's number is closer than the whole's. A range names each of its members as closely as its own number would.
- The words that name a tier aren't also a link, even once it's said to be no order. Its missing numbers then stay listed, as a mention's do, one entry for each tier. Other references in an item or in the opening words are links as before.
- A sentence that's an order isn't a reading to check merely because it settles a conflict. It is one if it says "the latter", or opens or goes on with "unless" or an exception that isn't read.
- In a link, "the Exhibits" and the like name them all too. "The other Schedules" leaves out the one that they're ranked against, and if the contract has none, that's a reference to nothing.
- A tier that has "the clauses" or "the Schedules" takes in new ones, even after you've changed the order.

## What's proved
The proofs begin with the clauses, references and orders that were found in the text, and your corrections. They end with the answers that the page is given to draw.

**Reading the words is only tested.** A *reading* is what the page, or your correction, takes some words to mean. Below, a link or a tier names, excepts or overrides just what its reading says. So if the page misses a name or an exception, it can give a wrong verdict and still say "Nothing to settle".

A clause's subclauses are the more deeply nested clauses that follow it. promises.stet and order_promises.stet, in site/src/contract, have the main rules in one place.

**Links**
- Every reference that was found is a link, just once. It has your reading if one is saved for its words, and otherwise the page's. A link that you added is there if its sentence is found, and there are no others.
- Each saved correction is either on a link or among those that no longer apply, and never both. Changing the text deletes some corrections, and which ones is only tested.
- Saving or taking back one correction changes no other, and adding a link replaces none.

**Ranking**
- A link that yields or overrides ranks the clauses that it speaks for against each other clause that it refers to, subclauses included, except where it gives way. It ranks no others.
- A link never yields to or overrides a clause that it excepts, or any part of one. A chain through other links still may.
- Only general wording gives way, and only between two clauses that the links, as they're written, put in a circle together. It never gives way for a clause that it names, or any part of one.
- In such a circle it gives way for every other clause, except that two claims to override everything don't give way to each other. The chains, circles and departures below are made of what's left.
- Compare says that a link gave way between two clauses just if it did.
- A mention ranks nothing, and is never a step in a chain.
- Each step of a chain rests on a reading, and joins the next. One clause is said to prevail only if there's no chain the other way, and two are said to be unranked only if there's no chain either way and no order ranks them. The margin's rankings follow the same rule.
- Compare's *differences*, the "subclauses that rank differently", are true. Unless one of the two clauses is part of the other, any pair of their subclauses ranks as the closest difference that includes it, or else as the two clauses do. What's shown as "wording that doesn't rank these two" ranks neither over the other.
- Follow puts a clause above or below the central one only if that link ranks them so and hasn't given way between them, and never for a mention. Leaving out "All", where wording gave way for every clause, is only tested.

**Orders**
- Every order that was found is there, with your reading if one is saved for its words. An order that you added is there if its sentence is found, and there are no others. Each correction to an order is either on one or among those that no longer apply, and saving one changes no other correction.
- A clause is in a tier only if the tier's reading names it or a clause that it's part of, and doesn't except it. If several tiers have it, it belongs to the one that names it most closely, and of those, to the highest. Words that you mark as no order have no tiers. Telling from a label which kind of schedule it's in is only tested.
- If a chain ranks two clauses, no order changes that verdict or conflict. Otherwise one prevails just if an order has it in a higher tier and none has it in a lower, and they conflict just if both are so. Chains, circles and claims to override everything rest on links alone.
- Compare, its differences and the margin give the same answer for every two clauses. The margin says "by order" just where no chain gives its answer. Compare has every order that its verdict rests on, or that its chain goes against.
- Two orders are listed as conflicting, once, just if they rank opposite ways some pair that no chain ranks. A link is a departure, once, just if it puts a clause above one from a higher tier.
- Every number in a tier that no clause has is listed. An order is a reading to check, once, just if the page doubted it or it names two clauses that have the same name, until you confirm or correct it.
- Follow has just the orders that have the central clause in a tier.

**Review**
- Two clauses that each override everything, and don't except each other, are a conflict when compared, and are listed against each other, even if one is part of the other. That leaves out two that the same words speak for, as in "clauses 1 and 2 override everything". Whatever is listed in that way does claim to override everything, and does conflict.
- Each circle on the list is real. Every link that's in a circle is quoted, either in a listed circle or in that conflict. Giving way never breaks a circle whose links all name their clauses. But a circle may not get an entry of its own if all of its links are quoted already.
- Every number in a reading that no clause has is listed, and no other number is called missing. The only other links among the references to nothing are the priorities that name clauses but rank no two.
- There's something to settle whenever two clauses conflict, or a reading has a number that no clause has.
- Every reading that the page doubted as it read the sentence is listed, until you confirm or correct it. So is one that names two clauses which have the same name.
- The list counts as clear only if it has no conflict, circle, reference to nothing or doubted reading, among links or orders.

These are about calls that finish. It isn't proved that the page never panics or hangs. That a chosen clause is in the contract, and that two being compared are different, is checked on every call.

## What's only tested
- **Dividing the text into clauses, nesting them, finding references, and reading them.** That goes by set English phrases, so it will miss or misread some wording. "Unranked" means only that no chain was found among the readings. It isn't legal advice. Lists, ranges, examples and exceptions are generated in each style, and so are pairs of claims to override everything, and a PDF's layouts. So are lists in each layout, and Articles and Parts in each style. Sets of verbs, denials, asides, set phrases and ways to cite a clause are tried in combination, and so is each kind of guess below. So are what "Nothing in…" protects, the ways to say that a clause prevails, and the places where an exception may come. Invisible marks are put at every place in a short contract, and sentences are broken at every space. Jumbles of a contract's words are read, to see that none stops the page.
- The way from text to answers as a whole. Small contracts are written a sentence at a time, with lists, ranges, exceptions, missing clauses and general wording that may name clauses too, while links are corrected, added and taken back. After each action, the links, verdicts, what gave way, margin, differences, Follow, review list and memo's quotations are compared with a slow model. That model has no Articles, schedules or numbers that are used twice.
- **Finding orders, dividing them into items, and reading what each names,** and which references their words replace. Lists are generated in each layout, and sentences are tried in each form with each pair of sides, and with one schedule set apart from the rest. A second slow model writes contracts with schedules, up to three orders and a few links, moves tiers, and checks Compare, the margin and Review for every two clauses.
- Which clauses general wording names, and that its form keeps them.
- Which words a correction is saved for, and finding them again after an edit.
- That quotations are exact. Each is a slice of the pasted text, in which only unusual spaces and Markdown's marks at the start of a line have been made plain, and invisible characters left out. The memo and All links also close up line breaks and runs of spaces, and "…" stands between a list's opening words and an item on another line.
- That a chain is a shortest one, that Follow leaves no priority out, that Compare lists no difference needlessly, and that a sound contract gets "Nothing to settle".
- Everything that's drawn, saved or downloaded, including undo, two tabs that save at once, and the question before a reload.

The words can't always settle which clause yields. "The Supplier's obligations under clause 1.1 are subject to clause 2.1" is read as being about the clause that it's in, though it may be about 1.1. So whenever a clause's number has a verb such as "is" or "shall" straight after it, words of priority follow before any semicolon, and the page takes a different clause as the one that yields or overrides, that's listed among the readings to check.

Nor can the words settle these, so each is a reading to check:
- **Whose clause it is,** where words of priority govern a number that this contract has, and "of" or "in" and a document's name follow it. "Clause 2 of the Lease" and "Section 2 in the Order Form" are taken as this contract's, and "Section 2 of the Master Services Agreement" as another's. "Of this…" and "of the Agreement" aren't doubted. After "in the", most capitalized names are taken for documents.
- **What a subject such as "This Warranty" covers.** It's taken as the whole contract, or as the clause that it's in if it's in capitals or ends in a word such as Schedule. Only "This Agreement" and "This Contract" aren't doubted.
- **Whether words of priority that begin a line after a list's last item are for the whole list.** They're taken as that item's. Where the layout gives them to the whole list, as a blank line after a lettered item does, there's no doubt.
- **How far "the other provisions of this clause" reach,** or "except as otherwise provided in this Section". They're taken to mean the top-level clause that they're in, which in a schedule is one of its paragraphs. In the top-level clause's own words they only mention it.

It doesn't read text before the first clause, or defined terms, and an "(a)" in the middle of a line begins no clause. By hand, a generated contract of 1,500 clauses, nearly all with a priority, took about four seconds to paste and review in the test browser. Adding 21 orders, all overridden by links, added about two. One with 300 clauses that are "subject to this Agreement" took about seven. Compare is slow on a very long chain, and took over two minutes on one of 1,300 steps.

These are known to be missed or misread with no doubt shown, and have to be corrected by hand:
- A clause that general wording gives as an example in roundabout words, as in "including the rights granted by clause 2.1". It's only mentioned, so the wording may give way for it, unless you make the mention a priority.
- A list within an item of a list that follows "subject to:", whose clauses are only mentioned.
- A new statement after a list, with a verb that the page doesn't know, as in "subject to clause 2 and clause 1.1 governs refunds". Its clause is taken into the list, with or without an example before it.
- "Subject to clause 2 (except under clause 1.1) and clause 3.2" doesn't yield to 1.1.
- "Notwithstanding any other provision and clause 1.1" overrides only 1.1.
- What a sentence is "subject to" isn't excepted from the priority that it hands to another clause, if that priority is a reading to check for some other reason.
- A subject that ends with an example, as in "clause 2 (including clause 2.1) shall not apply". It's only mentioned.
- An exception that follows "including" and names no clause, as in "the Schedules (including Schedule 2 but excluding the price list)".
- "Neither clause 1 nor clause 2" with any verb but "apply", and a "latter" or a "former" whose clauses are named in an earlier sentence.
- "Nothing in this Agreement", where the way to its verb is too unusual for the page to follow. It tells a verb from a noun only by the small words around it.
- A list that's called an order only afterwards, as by "in that order of precedence", or only by its clause's heading.
- An order within a tier, such as "the Schedules, in numerical order", and what an item adds in passing, as "this Agreement (including the Schedules)" does.
- A sentence whose side is only a pronoun, as in "if they conflict with the clauses", or that opens with its words of priority, as in "Notwithstanding the clauses, Schedule 2 applies".
- A limit on an order, such as "for data protection", or an "except as…" before a list. The order ranks its tiers for every purpose.

An order whose items are numbered "1." and "2." on lines of their own is found without its tiers, since those lines begin clauses. It's a reading to check, where you can give it them.

Only a schedule has Parts, and a Roman numeral needs a word such as "Article", "Section" or "Part" before it.

## The code
| In site/src | What it has |
|-|-|
| rules/ | What wording ranks, where it gives way, chains, standings, conflicts, tiers and departures, with their proofs |
| reading/ | From text to clauses, sentences, citations, references and orders |
| contract/ | Corrections, the review list, and what each tab shows, with their proofs and the slow models |
| desk, focus, correcting, screen | The page's state |
| views/ | The page |

It uses Stet's look, panes, tree_view, data_table, sortable, undo, uploads, icons, dialog, tabs, combobox, toasts and tooltips. It leaves out zoomable, since both drawings fit their pane; code_view, since a contract is prose with words to click; and menus and shortcuts, since there are few enough commands for each to have a button.
