# Notes

## Rules that must always hold
1. The amounts assigned from a receipt never add up to more than its total, in whole cents.
2. Reordering the ledger's entries, respelling amounts or moving declarations never changes a link.
3. When an edited entry has two equally good successors, the link waits for a person.
4. No ledger upload loses a receipt, its file or a cent that was assigned from it. Nor does one add to the waivers' cents, counting those that wait.
5. A confirmed link is to an entry in the latest ledger, and no entry is supported by more than it spent.
6. The accountant changes nothing, and only the bookkeeper changes the ledger, a link, an exemption or a waiver.
7. Nobody sees a receipt, the ledger, an exemption or a waiver unless their role allows it.
8. The household always has a bookkeeper, and only whoever starts the server can remove one.
9. Each cent of an entry is exactly one of supported, waived, exempt or unsupported.
10. Excusing spending never changes a receipt, a link or a proposal.
11. `POST /proposals/confirm` makes a link only if it's its receipt's only `exact` proposal, and its entry isn't also an `exact` match for another receipt's unassigned cents or waiting link. `from` and `to` never make it confirm a link that it wouldn't confirm without them.
12. That call never changes or removes a link that was already there, confirmed or waiting, and its reply lists just the links that it saved.
13. Of the spending that was read from a ledger, how an accent is stored never changes what an exemption excuses.

## Other rules

### Reading a ledger
- An entry's spending is the sum of its postings to expense accounts. Entries that spend nothing, such as transfers and refunds, aren't listed and take no receipts.
- The expense accounts are `Expenses` and `Expense`, in any case, those that an `account` directive tags `type: X` or `type: Expense`, and all of their subaccounts. The tag may be in any case, on the directive's line or in an indented comment under it, and the directive anywhere in the file. Other types are ignored, even on a subaccount.
- Budgets (`~`), automated postings (`=`), virtual postings and second dates are ignored. So is a `comment` block, which runs to the end of the file if nothing ends it. Whether entries balance isn't checked.
- A ledger that can't be read exactly is refused whole, with 422 and the line. That goes for `include` and other directives that change entries (such as an `alias` for an expense account), dates with no year, an indented date, an expense's posting under a directive, a carriage return inside a line, a no-break or invisible space in an account, and spending in a second currency.
- It's also refused if an amount that's needed has a decimal comma, a unit price (`@`), a typographic minus, arithmetic or a third decimal place. That place may not even be a zero, as in `$4.000`, since `1.500 EUR` may mean fifteen hundred.
- A comma marks thousands, unless a `commodity` directive or its `format` line, anywhere in the file, shows that currency with a decimal comma, as in `1.000,000` or `1000,00`. `commodity 1,000 TND` shows thousands.
- A ledger is refused as two joined files if a posting runs straight from a letter, a digit or a currency sign into a date, one space and a payee. That includes virtual and automated postings and a budget's, and looks past a byte order mark and a second date. An account that reads as a join, such as `Assets:Bank:12345-01-02 Main`, is refused as one.

### What counts as an edit
- Spacing, the order of postings, status marks (`*`, `!`) and balance assertions aren't part of an entry, so changing them isn't an edit. A note under a posting belongs to that posting.
- Nor is the spelling of any posting's amount or price: its spaces, needless zeros and thousands commas, and which side the currency is on. Entries are listed with one standard spelling, such as `$-1204.50` or `20.00 EUR`. Filling in an amount that was left out is an edit.
- Entries that are exactly alike can't be told apart. Adding another changes no link, but if one of them is edited or deleted, the links to all of them wait.
- Entries that were saved before amounts had a standard spelling get new ids at the next upload, which also lists any spending in declared accounts. Their confirmed links and waivers go with them, unless a declared account now lowers an entry below those. A link that waits keeps its old id. If its entry is missing, that has to come back spelled as it was.

### Names
- A payee is respelled if one name has all the words of the other, or the same letters, ignoring case, accents and punctuation. If both have numbers (runs of digits), either one must also have all the numbers of the other. A repeated word or number counts each time. A name with no words, such as "76", matches only the very same text.
- A stroke or a bar through a letter counts as an accent, as in ł, ø, đ, ð and ғ, and ı counts as i. æ and þ are letters of their own, and the vowel signs of scripts such as Devanagari aren't accents. Signs such as ®, ™ and ℠ count as spaces.
- Proposals compare names in the same way, but ignore numbers and repeats, so "Check 102" is proposed for "Check 101", and "M&M" for "H&M". `POST /proposals/confirm` makes a link only for the same or a respelled name, so it leaves those two.

### Following an entry
- An entry's successor has to be new in the same upload, be dated within 5 days of it, and keep two of its date, amount and payee. A respelled payee counts as kept.
- One successor is better than another only if it changed less in some way and more in none. So a moved date ties with a changed amount, and one day's move ties with three. Accounts and notes only break ties between successors that are otherwise changed alike.
- A link waits if another edited entry has as good a claim to its successor. An entry that's followed claims only what it became. One that's left in doubt claims all of its possible successors, and not just the best.
- If a successor spent more than the old entry, the link keeps its amount.
- If the new ledger has an entry that spends nothing, with exactly an edited entry's date and payee, the old entry may have been refiled or voided. Its links then follow only an edit that kept the date, the amount and the payee's spelling.
- A split is two or more new entries for the same or a respelled payee, within 5 days, that add up to the old entry exactly. A link for the whole entry is divided among them. Any link waits if there are two ways to split, or more than 12 possible parts.
- A link that waits because its entry went missing is confirmed again if exactly that entry comes back with room for it. Any other waits until it's decided.
- An upload's reply counts `receipts_waiting` and `waivers_waiting`. Of two uploads that overlap, one may get 409 `ledger_changed`, and can be sent again.

### Receipts and links
- The same file can't be stored twice with the same date and total, even by different people.
- A file is downloaded with the type that it was uploaded with, as `receipt-ID`, with an extension if it's a PDF, plain text or a common kind of picture.
- Once a receipt has a link, only the bookkeeper can correct it.
- A link that waits still counts against its receipt's total, but supports no entry.
- A receipt has one confirmed link to an entry. A decision adds to a link that's already there, but a new link is refused, so that a repeated request can't count twice. If two of a receipt's links wait for the same entry, one decision replaces both.
- A split may take a receipt past 100 links. It keeps them, but takes no more, even by a decision.

### Proposals
- A receipt gets up to 5 proposals, from entries dated 5 days before it to 30 days after. One that matches only the amount or only the merchant has to be within 5 days. Several charges are looked for among the merchant's 16 nearest. Two receipts may be offered the same entry.
- A link that waits gets proposals in the same way, by its former entry's date and payee and its own cents. So they may leave out a successor that it tied on.
- A charge's `unsupported_cents` in a proposal is all that its receipts leave, even if some of that is excused.
- `POST /proposals/confirm` saves all of its links or none, and lists them by their receipts' dates and then by upload. A receipt that already has 100 links is left.
- The call counts every `exact` match as a choice or a rival, even one that's past the 5 that are listed, is outside the period, or would never be confirmed. But these don't keep it from an entry: the receipt's own waiting link, a waiver that waits, and the unassigned cents of a receipt that's already linked to the entry.

### Exemptions
- An exemption's `account` has to match exactly, case included, and covers only postings to expense accounts. Any posting there meets it, even a refund, so exempting `Expenses:Coupons` lowers what another exemption excuses of the same entry.
- Its `payee` ignores case in any script, and takes I, İ, ı and i for one letter. Any other accent or stroke matters. A run of spaces, tabs or no-break spaces counts as one space, which still has to be there, even at either end.
- `tip_percent` looks at the receipts alone, and not at a waiver.
- An entry's exempt cents are the sum of its covered postings, each counted once, but never below zero or above what its receipts and waiver leave. A posting is worth the amount or the cost (`@@`) that's listed for it, and one with no amount is worth the rest. If one expense leaves out its amount and another's can't be read, as with `20 EUR` or `2 KG @ $3`, only their sum is known, and it's exempt only if all of them are covered.
- An entry's `excuses` name every exemption that applies, even one that has nothing left to cover. It's listed as unsupported while even one cent is neither supported nor excused.

### Waivers
- An upload carries a waiver as it does a link. The first part of a divided waiver keeps its id, and every part keeps its note. A waiver that waits excuses nothing.
- A waiver waits as `lowered` if its successor has no room for both it and the old entry's links, even if those wait too.
- Links are restored before waivers. Of the waivers that are missing an entry, the oldest that fits is restored, and none is if another has followed an edit there.
- A link that's confirmed, decided or restored onto waived cents shrinks the waiver to what the receipts leave, and removes it at zero. Removing the link doesn't bring it back.

### People
- The bookkeeper chooses each person's first password, and can't reset it. Someone who forgets theirs is removed and added again. A removed person's receipts are kept, but they no longer see them.
- Starting the server with a new `BOOKKEEPER_NAME` adds another bookkeeper. A name works there only once, so it can't bring back one who was removed.
- `REMOVE_BOOKKEEPER` matches a name in any case, as logging in does. If the name is unknown, isn't a bookkeeper's or is the only bookkeeper's, the server removes nobody, logs a warning and starts as usual.
