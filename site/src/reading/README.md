# A map of reading/

This folder turns pasted text into clauses, orders of precedence and references. It goes by set English phrases, and is tested, not proved. `Contract.new` calls it three times:

1. `parser.parse` divides the text into an `Outline` of clauses.
2. `orders.read` finds each order of precedence, as a `Passage`.
3. `reader.read` finds each `Reference`, other than in an order's own words.

## Words
| Word | What it means |
|-|-|
| label | What a clause is called, such as "9.1(a)" or "Schedule 1 para 2" |
| citation | Words that name clauses, such as "clauses 9.1 to 9.3" |
| cue | Words of priority, such as "subject to" |
| phrase | A cue with its subject and its object, which are citations |
| reading | What a reference or an order is taken to mean. A correction replaces it. |
| doubt, guess | Why a reading is one to check |
| general wording | Words that refer to every other clause, such as "any other provision". In a saved `Reading` that's `is_blanket`. |
| group | Many clauses named with no number, such as "the Schedules" |
| tail | The exception and the example that may follow a citation |
| joint | A word or mark that joins two things. Each kind of list has its own. |

A function named `read…` takes the position of a token, and returns what begins there, if anything does. One named `after_…` returns the position after it.

## Files
| Job | Files |
|-|-|
| What's found | outline, references, passages |
| Text to clauses | **parser**, cleaning, lines, contents_pages, markers, and breaks, which decides whether a line runs on |
| Tokens and numbers | sentences, numbers, labels |
| Citations | **citations**, contexts, number_lists, divisions, groups, names, general_words, list_ends |
| What follows a citation | **tails**, exceptions, examples |
| Words of priority | cues, predicates |
| References | **reader**, which tries each of the next four rows, and phrases, guesses and carve_outs, which finish what they find |
| "Clause 4 is subject to clause 5" | statements |
| "Clause 4 prevails" | winners, tiebreaks |
| "Subject to: (a)…" | list_links, item_lists |
| "Nothing in this Agreement limits…" | nothing_in, limiting, protections |
| Orders | **orders**, tier_names, order_exceptions |
| An order as a list | order_lists, order_openings, order_items |
| An order as a sentence | order_sentences, order_conflicts |

Begin with the files in bold. Most of the rules are tested through a whole contract, in ../contract, where each file of tests is named for its rule.
