# Notes

## Open questions
- **Which ledger format?** The spec says "plain text ledger". This reads the journal format of Ledger and hledger, in one file and one currency.
- **What may family members see?** The spec only says that they upload. They see their own receipts, and neither the ledger nor anyone else's receipts.
- **Who is the person that a link waits for?** The bookkeeper, who alone confirms, removes and decides links.
- **One household or many?** A server keeps one household, with one ledger.

## Rules that must always hold
1. The amounts assigned from a receipt never add up to more than its total, in whole cents.
2. Reordering the ledger's entries never changes a confirmed link.
3. When an edited entry has two equally good successors, the link waits for a person.
4. No ledger upload loses a receipt, its file, or a cent that was assigned from it.
5. A confirmed link is to an entry in the latest ledger, and no entry is supported by more than it spent.
6. The accountant changes nothing, and only the bookkeeper changes the ledger or a link.
7. Nobody sees a receipt or the ledger unless their role allows it.
