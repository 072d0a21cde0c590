# Notes

## Rules that must always hold
1. The amounts assigned from a receipt never add up to more than its total, in whole cents.
2. Reordering the ledger's entries never changes a confirmed link.
3. When an edited entry has two equally good successors, the link waits for a person.
4. No ledger upload loses a receipt, its file, or a cent that was assigned from it.
5. A confirmed link is to an entry in the latest ledger, and no entry is supported by more than it spent.
6. The accountant changes nothing, and only the bookkeeper changes the ledger, a link, an exemption or a waiver.
7. Nobody sees a receipt, the ledger, an exemption or a waiver unless their role allows it.
8. The household always has a bookkeeper, and only whoever starts the server can remove one.
9. Respelling amounts, or moving declarations, never changes a link.
10. Each cent of an entry is exactly one of supported, waived, exempt or unsupported.
11. No upload adds to the waivers' cents, counting those that wait.
12. Excusing spending never changes a receipt, a link or a proposal.
13. Every link that `POST /proposals/confirm` makes was its receipt's only `exact` proposal.
14. That call never changes or removes a link that was already there, confirmed or waiting.
15. Its reply lists just the links that it saved.
16. It never links an entry that's also an `exact` match for another receipt's unassigned cents or waiting link.
17. `from` and `to` never make it confirm a link that it wouldn't confirm without them.
18. Of the spending that was read from a ledger, how an accent is stored never changes what an exemption excuses.

## Other rules
- A server keeps one household, with one ledger. That's a journal of Ledger or hledger, in one file and one currency.
- Family members see their own receipts, and neither the ledger nor anyone else's receipts. They're told how much of their own receipt is assigned.
- A link waits for the bookkeeper, who alone confirms, removes and decides links.
- An entry's spending is the sum of its postings to expense accounts. Entries that spend nothing, such as transfers and refunds, aren't listed and take no receipts.
- The expense accounts are `Expenses` and `Expense`, in any case, those that an `account` directive tags `type: X` or `type: Expense`, and all of their subaccounts. The tag may be in any case, on the directive's line or in an indented comment under it, and the directive anywhere in the file. Other types are ignored, even on a subaccount.
- A ledger that can't be read exactly is refused whole, with the line: `include` and other directives that change entries (such as an `alias` for an expense account), dates with no year, decimal commas, a third decimal place, unit prices (`@`) on spending, and spending in a second currency.
- A comma marks thousands, unless a `commodity` directive or its `format` line, anywhere in the file, shows that currency with a decimal comma, as in `1.000,000` or `1000,00`. Then a needed amount in it that has a comma is refused, with its line. `commodity 1,000 TND` shows thousands, and not a decimal comma.
- A needed amount with a third decimal place is refused even if that's a zero, as in `$4.000`, since `1.500 EUR` may mean fifteen hundred. In an amount that isn't needed, such zeros are no edit.
- A ledger is also refused for a slip that could hide spending: an indented date, an expense's posting under a directive, a carriage return inside a line, a no-break or invisible space in an account, or a typographic minus or arithmetic in an amount that's needed.
- Budgets (`~`), automated postings (`=`), virtual postings and second dates are ignored. So is a `comment` block, which runs to the end of the file if nothing ends it. Whether entries balance isn't checked.
- The check for joined files still covers virtual and automated postings, and a budget's. It looks past a byte order mark and a second date. An account that reads as a join, such as `Assets:Bank:12345-01-02 Main`, is refused as one.
- Spacing, the order of postings, status marks (`*`, `!`) and balance assertions aren't part of an entry, so changing them isn't an edit. A note under a posting belongs to that posting.
- Nor is an amount's spelling: its spaces, needless zeros and thousands commas, and which side the currency is on. That goes for any posting, and for its prices. Entries are listed with one standard spelling, such as `$-1204.50` or `20.00 EUR`. Filling in an amount that was left out is an edit.
- Entries that were saved before amounts had a standard spelling get new ids at the next upload, which also lists any spending in declared accounts. Their confirmed links and waivers go with them, unless a declared account now lowers an entry below those. A link that waits keeps its old id. If its entry is missing, that has to come back spelled as it was.
- The same file can't be stored twice with the same date and total, even by different people. So someone who has the very same file can test guesses at those.
- A removed member's receipts are kept.
- Of two ledger uploads that overlap, one may get 409 `ledger_changed`, and can be sent again.
- A family member can correct or delete their own receipt until it has a link. After that only the bookkeeper can correct it, and nobody can delete it until its links are removed.
- A link that waits still counts against its receipt's total, but supports no entry.
- Entries that are exactly alike can't be told apart. Adding another changes no link, but if one of them is edited or deleted, the links to all of them wait.
- An entry's successor has to be new in the same upload, be dated within 5 days of it, and keep two of its date, amount and payee. A respelled payee counts as kept. A link follows such an edit even if it may be another purchase.
- A payee is respelled, in an edit or a split, if one name has all the words of the other, or the same letters, ignoring case, accents and punctuation. If both have numbers (runs of digits), either one must also have all the numbers of the other. A repeated word or number counts each time. A stroke or a bar through a letter counts as an accent, as in ł, ø, đ, ð and ғ, and ı counts as i. Other letters, such as æ and þ, stay as they are, and the vowel signs of scripts such as Devanagari aren't accents. Signs such as ®, ™ and ℠ count as spaces. Proposals compare names in the same way, but ignore numbers and repeats. `POST /proposals/confirm` needs the same or a respelled name for the link that it makes, but counts every `exact` match as a choice or a rival.
- One successor is better than another only if it changed less in some way and more in none. So a moved date ties with a changed amount, and one day's move ties with three. Accounts and notes only break ties between successors that are otherwise changed alike.
- A link also waits if another edited entry has as good a claim to its successor, or if the successor spent less than its links assign. If it spent more, the link keeps its amount.
- An entry that's followed claims only what it became. One that's left in doubt claims all of its possible successors, and not just the best.
- If the new ledger has an entry that spends nothing, with exactly an edited entry's date and payee, the old entry may have been refiled or voided. Its links then follow only an edit that kept the date, the amount and the payee's spelling.
- A split is two or more new entries for the same payee, within 5 days, that add up to the old entry exactly. A link for the whole entry is divided among them, and a link for part of it waits. So does any link if there are two ways to split, or more than 12 possible parts.
- A link that waits because its entry went missing is confirmed again if exactly that entry comes back with room for it. Any other waits until it's decided. So keep past years in the uploaded file, or their links will wait.
- A receipt has one confirmed link to an entry. A decision adds to a link that's already there, but a new link is refused, so that a repeated request can't count twice. If two of a receipt's links wait for the same entry, one decision replaces both.
- A receipt gets up to 5 proposals, from entries dated 5 days before it to 30 days after. One that matches only the amount or only the merchant has to be within 5 days. Several charges are looked for among the merchant's 16 nearest. Two receipts may be offered the same entry. A link that waits gets proposals in the same way, for its own cents, so they may leave out a successor that it tied on.
- `POST /proposals/confirm` saves all of its links or none. A receipt that already has 100 links is left. Any other receipt's `exact` match keeps the call from an entry, even if it's past the 5 that are listed, or the call would never confirm it. A receipt's own waiting link doesn't, nor does a waiver that waits, nor the unassigned cents of a receipt that's already linked to the entry.
- A split may take a receipt past 100 links. It keeps them, but takes no more, even by a decision.
- The reports count to the cent: a partly assigned receipt is listed as unused, and an entry as unsupported while any of it is neither supported, waived nor exempt.
- An exemption applies to each entry that meets all of its conditions. Its `account` has to match exactly, case included, apart from how accents are stored, and covers only postings to expense accounts. Any posting there meets it, even a refund, so exempting `Expenses:Coupons` lowers what another exemption excuses of the same entry. Its `payee` ignores case in any script, and how accents are stored, and takes I, İ, ı and i for one letter. Any other accent or stroke matters. A run of spaces, tabs or no-break spaces counts as one space, which still has to be there, even at either end. `tip_percent` looks at the receipts alone, and not at a waiver.
- An entry's exempt cents are the sum of its covered postings, each counted once, but never below zero or above what its receipts and waiver leave. A posting is worth the amount or the cost (`@@`) that's listed for it, and one with no amount is worth the rest. If one expense leaves out its amount and another's can't be read, as with `20 EUR` or `2 KG @ $3`, only their sum is known, and it's exempt only if all of them are covered.
- An entry's `excuses` name every exemption that applies, even one that has nothing left to cover.
- An upload carries a waiver as it does a link, by the rules above. The first part of a divided waiver keeps its id, and every part keeps its note. A waiver that waits excuses nothing.
- A waiver waits as `lowered` if its successor has no room for both it and the old entry's links, even if those wait too.
- Links are restored before waivers. An entry has one confirmed waiver, so of those that are missing it, the oldest that fits is restored, and none is if another has followed an edit there.
- A link that's confirmed, decided or restored onto waived cents shrinks the waiver to what the receipts leave, and removes it at zero. Removing the link doesn't bring it back.
- Proposals take no notice of excuses, so a charge's `unsupported_cents` there is all that its receipts leave.
- The bookkeeper chooses each person's first password, and can't reset it. Someone who forgets theirs is removed and added again, and then no longer sees their earlier receipts. Starting the server with a new `BOOKKEEPER_NAME` adds another bookkeeper. A name works there only once, so it can't bring back one who was removed.
- `REMOVE_BOOKKEEPER` matches a name in any case, as logging in does. The people that a removed bookkeeper added stay.
