# Reviews

## 2027-01-09, of commit 24a8dbc
I found two small bugs, both in an exemption's `payee`. I found no lost data, panic, wrong sum or way past a role.

### What I tried
All of it was over HTTP, on the built server.
- 8,000 random steps on crowded ledgers: edits, splits, twins, reorderings, an empty file and back, links, waivers and decisions. The cents always added up, and `POST /proposals/confirm` always agreed with `GET /proposals`.
- Each role and a stranger, repeated requests, six confirming calls racing two uploads, `kill -9`, replacing the bookkeeper, and data saved by the program of commit d509f5c.
- About 40 odd journals, a ledger cut short, the years 0000 and 9999, names in several scripts, and odd content types.
- Ledgers of 50,000 entries in 10 shapes. The slowest upload took 4.7 s, and confirming 1,000 receipts 0.04 s. The slowest read was a page of 200 proposals, at 4.6 s with long payees.

I didn't try disk faults, the limits on files, or the extreme calls that README.md says are refused.

### Bugs
In both, the ledger has one entry, for $5.00 to `Expenses:Food`. NOTES.md says that an exemption's `payee` "ignores case in any script, but not accents".

1. **An accent that's stored as a separate character gives the wrong answer, both ways.** The entry's payee is `Café Rouge`, with `é` written as `e` and U+0301, as in text that's pasted from some file names and PDFs.
   - Add `{"note":"n","payee":"Cafe"}`. The accent differs, so `exempt_cents` should be 0, as it is when the ledger's `é` is U+00E9. It was 500.
   - Add `{"note":"n","payee":"Café"}` instead, with U+00E9. That's the same text to any reader, so it should be 500. It was 0.
2. **Turkish capitals don't match their small letters.** The payee is `MİGROS`, and the exemption is `{"note":"n","payee":"Migros"}`. They differ only in case, so `exempt_cents` should be 500. It was 0, though a receipt from `Migros` is `exact` for that payee. `KIRTASİYE` with `Kırtasiye` also gave 0, and there a receipt isn't confirmed as `exact` either.

### For the owner to decide
I saw each of these. The ticket or the notes allow them, but they could hurt. Amounts are equal unless they're given.

**Confirming in one call.** Nothing undoes a call but removing its links one by one, and the next call makes a removed link again.
1. **A cash receipt can take another receipt's charge.** "Cafe" has charges on 01-09 and 02-07, and receipts on 01-05 (cash) and 01-09. The first call links the cash receipt to 01-09's charge, since the true receipt has two `exact` proposals. The second links the true one to 02-07's. Both are wrong, and `left` is 0. With only the first charge, the call leaves both receipts, but `to=2027-01-05` gives it to the cash one.
2. **A mistyped period confirms every year's receipts.** With `?form=2028-01-01`, or with the dates sent as a JSON body, the call got 200 and linked receipts from before 2028.
3. **Different merchants are confirmed.** A receipt from "H&M" went to "M&M", "B&Q" to "B&B", "7-Eleven" to "Eleven Madison Park", "Uber" to "Uber Eats" and "Check 101" to "Check 102". README.md warns only of numbers.
4. **A family member can learn a charge by guessing.** Ann uploaded 100 receipts from "Pharmacy", for 400 to 499 cents. After the bookkeeper's next call, only her 437 showed as assigned, which told her of "CITY PHARMACY 12" for $4.37. Her made-up receipt now supports it, too.
5. **A wrong match deletes a waiver and its note for good.** A "Cafe" receipt of 01-05 took the waived charge of 01-25. The reply doesn't mention the waiver.
6. **A match can take what belongs with another receipt.** After the ticket's case 6, where Vet's link waits, another "Vet" receipt from 25 days before the moved entry took it. And a $10 "Luigi" receipt took the $10 tip that was left on a $60 dinner 20 days later.

**Uploads.**

7. **A receipt can follow another purchase, with no warning.** "Luigi" for $50 became $60 two days later, and the same upload added "Shell" for $50 on Luigi's old date. Luigi's receipt was then confirmed for Shell. Deleting Monday's coffee and adding Tuesday's moves a receipt too.
8. **Some slips still drop spending, and the upload gets 200.** They are: `end coment`, which drops the rest of the file; `Expenses :Food`; `Expenses $5.00` with one space, paid by `$-5.00`; `$５0` with a wide digit; and an account tagged `type: Expenses`. Spending in a virtual or automated posting isn't counted either.
9. **Uploading the whole file doesn't undo a cut one.** A file that ends in the middle of `$80.50`, at `$8`, is accepted. The link waits as `lowered`, and still does once the entry is back.

**Other.**

10. **An exemption whose `payee` has two spaces in a row is accepted, but can't match.** `City  Parking`, copied from the ledger's own line, exempted nothing, since the entry is listed as `City Parking`.
11. **Someone who has another's very file can test guesses at its date and total.** The right guess gets 409, and a wrong one 201.

## 2027-01-09, second review, of commit 39d88bf
The code is the same as above, so those findings stand. I looked where that review didn't, and found one small bug, in comparing names. I found no lost data, panic or way past a role.

### What I tried
All of it was over HTTP, on the built server.
- **Files:** 25 MiB and a byte more, a person's 100,001st, one file in two receipts, uploads that were cut off, compressed or partial, and repeats under an idempotency key.
- **The disk:** writes that fail, by a limit on file size. Each stored file cut short, altered and deleted. A second server on the same folder, and a folder behind a link. Twelve stops and kills during uploads of ledgers and receipts. Damage was either refused or harmless.
- **People:** changing passwords, logging out, odd names, removing someone during their upload, and naming a family member as the new bookkeeper.
- **Size:** 100,000 linked receipts on 50,000 entries, through a renamed account, an empty ledger and back, and a kill. Every link was kept, and no upload took over 4 s. The upload that README.md says gets 503 did, and changed nothing. Six other shapes of the largest ledger, and eight readers at once.
- **Proposals:** about 3,000 random links and decisions, made from what was proposed, were all accepted. Pages of 1, 7 and 200 gave the same lists.
- About 60 more odd journals, 20 pairs of names, and odd dates and totals in queries.

I didn't try the 20 GiB limit, a disk that's really full, backups, or the refusals at 64 MiB and at 10 seconds of confirming.

### Bugs
1. **A letter with a stroke (ł, ø, đ) isn't matched with its plain letter, so a tie can be missed and a receipt go to the wrong entry.** NOTES.md says that names are compared "ignoring case, accents and punctuation". I take the stroke for an accent, since a bank that prints "Żabka" as "ZABKA" prints "Złota" as "ZLOTA". Each case starts from "ZLOTA KACZKA" for $50.00 on 2027-01-05, and a receipt for 5000 on that day.
   - Link the receipt. Upload a ledger with "Złota Kaczka" on 01-06 and "Shell" on 01-05, both for $50.00. A moved date ties with a replaced payee, so the link should wait as `ambiguous`. It was confirmed for Shell.
   - Do the same without Shell. The link should follow. It waited as `missing`.
   - With the receipt unlinked, and from "Złota Kaczka", `POST /proposals/confirm` should link it. It was left.

   "FOTEX" with "Føtex", and "DIEN MAY" with "Điện Máy", went wrong in all three ways, while "ZABKA" with "Żabka" was right in all three. "SUBWAY" went wrong with "Subway™" too, but not with "Subway®".

### For the owner to decide
I saw each of these. The notes allow them or don't say, but they could hurt.

1. **Joining two files can merge two entries, and the upload gets 200.** January's file ends with Shell's `Assets:Bank  $-30.00` and no line feed, and February's begins with `2027-02-01 Vet`, for $80.00. Joined by `cat`, they gave one entry: Shell, for $110.00 on 01-05, with a posting of `$-30.002027-02-01 Vet`. January's total was 11000, and February's 0. Since `include` is refused, joining files is the natural way to upload several years.
2. **`Rs.50` is read as 0.50 Rs,** and `kr.25` as 0.25 kr, with 200. `Rs.500` and `kr. 25` are refused.
3. **A posting that's commented out with an indented `#` still counts.** With `Expenses:Food` left blank, `# Expenses:Tip  $2.00` and `Assets:Bank  $-10.00`, the entry spent 800, and not 1000.
4. **A receipt's damaged file can't be put back.** With its stored file altered or deleted, a download gets 503, "it can't be done now", and only the log says why. Uploading the original gets 409, "that file is already stored". The routes leave only removing its links, deleting it and starting again.
5. **A blank date confirms every year's receipts.** `POST /proposals/confirm?from=&to=`, as from a script with an unset variable, got 200 and linked a receipt from 2026. The ticket says that a bad date gets 400.
6. **`GET /reports/decisions` can time out on a ledger that's within the limits,** and README.md doesn't say so. With 200 entries a day, and 50 receipts that have 12 waiting links each, the first page took 2 s with short payees and 15 s with payees of 265 bytes. With 980 bytes it got 504 after 30 s. `limit=5` then worked, in 4 s. At 20 entries a day with short payees, a page took 0.3 s.
7. **An amount over 1,000,000,000 gets the whole ledger refused,** as with `1,200,000,000 VND`. The message says only how to write an amount, and neither README.md nor NOTES.md gives this limit.
