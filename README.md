# Receipts for a Changing Ledger

An HTTP receipt store for one household. It attaches files to the entries of a plain text ledger (a Ledger or hledger journal), with no identifiers in the ledger, and keeps them attached as entries are edited, split and reordered. Where it can't tell what became of an entry, the link waits for the bookkeeper. Spending that needs no receipt can be excused.

## Running it
    stet build
    BOOKKEEPER_NAME=bea BOOKKEEPER_PASSWORD='a long password' tmp/main

Those two settings create the bookkeeper, and are needed only at the first start. It listens on `HOST` and `PORT` (127.0.0.1:8080), and keeps everything in the folder `DATA` (data).

To replace a bookkeeper, as when their login is stolen, start it with a new name and password, and the old name in `REMOVE_BOOKKEEPER`:

    BOOKKEEPER_NAME=cleo BOOKKEEPER_PASSWORD='another password' REMOVE_BOOKKEEPER=bea tmp/main

The old one's tokens and password stop working, and their receipts and all links stay. Then check `GET /people` for anyone that a thief added. If the name is unknown, isn't a bookkeeper's or is the only bookkeeper's, the server removes nobody, logs a warning and starts as usual.

In another shell, log in, and upload a ledger and a receipt:

    url=127.0.0.1:8080
    field() { grep -o "\"$1\":\"[^\"]*" | head -1 | cut -d'"' -f4; }
    token=$(curl -s $url/login --json '{"name":"bea","password":"a long password"}' | field token)
    api() { curl -s -H "Authorization: Bearer $token" "$@"; echo; }

    printf '2027-01-05 CORNER GROCER 12\n  Expenses:Food  $42.10\n  Assets:Bank\n' > home.journal
    api -T home.journal $url/ledger

    echo 'Corner Grocer, total 42.10' > receipt.txt
    receipt=$(api -H 'Content-Type: text/plain' --data-binary @receipt.txt \
      "$url/receipts?date=2027-01-05&merchant=Corner+Grocer&total_cents=4210" | field id)

Confirm the proposed match, edit the ledger, and see that the link has followed:

    entry=$(api $url/receipts/$receipt/proposals | field entry_id)
    api $url/receipts/$receipt/links --json '{"links":[{"entry_id":"'$entry'","cents":4210}]}'

    printf '2027-01-06 * Corner Grocer\n  Expenses:Home  $42.10\n  Assets:Bank\n' > home.journal
    api -T home.journal $url/ledger
    api $url/receipts/$receipt

Or confirm all of January's obvious matches at once:

    api -X POST "$url/proposals/confirm?from=2027-01-01&to=2027-01-31"

Exempt the rent, which needs no receipts, and see the year's totals:

    api $url/exemptions --json '{"note":"on the lease","account":"Expenses:Home:Rent"}'
    api "$url/reports/totals?from=2027-01-01&to=2027-12-31"

Add the rest of the household, as `family` or `accountant`:

    api $url/people --json '{"name":"ann","password":"her first password","role":"family"}'

## Routes
The bookkeeper may use them all. The accountant may use every GET. Family members upload receipts, and read, correct and delete their own. Everyone logs in and out, and changes their own password.

| Route | What it does |
|-|-|
| `POST /login`, `POST /logout` | Takes `{name, password}`, and returns a bearer `token`. Ends its session |
| `POST /password` | Takes `{password, new_password}`, and returns a new `token` |
| `GET /people`, `POST /people`, `DELETE /people/:id` | Lists, adds and removes people |
| `POST /receipts?date=&merchant=&total_cents=` | Stores the body as a receipt's file |
| `GET /receipts`, `GET /receipts/:id`, `GET /receipts/:id/file` | Receipts with their links, and a receipt's file |
| `PUT /receipts/:id`, `DELETE /receipts/:id` | Corrects `{date, merchant, total_cents}`. Deletes a receipt that has no links |
| `PUT /ledger`, `GET /ledger` | Replaces the ledger, and carries the links over. Returns its text |
| `GET /entries`, `GET /entries/:id` | The ledger's spending, with each entry's receipts |
| `GET /proposals`, `GET /receipts/:id/proposals` | Matches for every unused receipt, or for one, best first |
| `POST /proposals/confirm?from=&to=` | Confirms each unused receipt's `exact` proposal, if it has just one and that's beyond doubt (see below). The dates are optional, and are the receipts'. Returns `{confirmed: [{receipt_id, entry_id, cents}], left}`, by date and then by upload |
| `POST /receipts/:id/links` | Confirms `{links: [{entry_id, cents}]}`, all or none. A proposal's `links` fit here |
| `DELETE /receipts/:id/links/:entry_id` | Removes a confirmed link |
| `POST /receipts/:id/decisions/:entry_id` | Replaces a waiting link with `{links: […]}`, which may add to links that are there. An empty list just frees its cents |
| `GET /exemptions`, `POST /exemptions`, `DELETE /exemptions/:id` | Lists, adds and removes standing exemptions. Each has a `note`, and one or more of `account`, `payee`, `up_to_cents` and `tip_percent` |
| `GET /waivers?status=`, `POST /waivers` | Lists waivers, or just the `waiting` or `confirmed` ones. Waives part of one entry, by `{entry_id, cents, note}` |
| `PUT /waivers/:id`, `DELETE /waivers/:id` | Replaces a waiver, waiting or not. Removes one |
| `GET /reports/unsupported?from=&to=` | Spending that's neither supported by receipts nor excused. The dates are optional |
| `GET /reports/excused?from=&to=` | Entries with waived or exempt cents, each with the notes that are its `excuses` |
| `GET /reports/totals?from=&to=` | The period's `cents`, and how many are supported, waived, exempt and unsupported |
| `GET /reports/unused` | Receipts that aren't fully assigned |
| `GET /reports/decisions` | Links that wait, each with its reason and with proposals |

Amounts are whole cents. A list is `{items, next}`: pass `next` as `cursor` for the following page, with a `limit` of up to 200. An error is `{error, message}`. An entry's id comes from what it says, so an edit gives it a new one, but respelling an amount doesn't. Entries that were saved before that was so get new ids once, at the next upload, and keep their links.

A link waits because its entry is `missing`, its successor is `ambiguous`, the entry was `lowered` below its links, or the entry was `split` and the link was for only part of it. NOTES.md has the exact rules for ledgers, successors and proposals.

A proposal is `exact` if one entry has the receipt's merchant, and its other receipts leave just the cents that this one has unassigned. Numbers and repeated words in a name are overlooked, so "Check 102" is proposed for "Check 101". `POST /proposals/confirm` leaves a receipt, and counts it in `left` if it's in the period, when:
- It has no such proposal, or several.
- The entry is also an `exact` match for another receipt's unassigned cents or waiting link, however many matches that one has and whatever its date.
- An upload wouldn't take its merchant for the entry's payee, the same or respelled. So "Check 101" isn't confirmed for "Check 102", nor "H&M" for "M&M". A name with more words counts as respelled, so "Uber" does still go to "Uber Eats".

An entry's `cents` are its `supported_cents`, `waived_cents`, `exempt_cents` and `unsupported_cents`, which are filled in that order. An exemption applies to each entry that meets all of its conditions: it spends in that `account` or a subaccount (and only those postings are covered), its `payee` contains that text in any case, the whole entry spent at most `up_to_cents`, and what its receipts leave is at most `tip_percent` of what they support. In a `payee`, a run of spaces counts as one, and I, İ, ı and i are one letter. Any other accent or stroke matters, but not how it's stored. A waiver follows its entry and waits as a link does, and an upload's reply has `waivers_waiting`. It shrinks for good when a receipt is linked onto its cents.

If you join several files into one ledger, end each with a line feed. A ledger is refused, with 422 and the line, if a posting runs straight from a letter, a digit or a currency sign into a date, one space and a payee.

An edit can't always be told from another purchase. If one upload deletes Monday's coffee and adds Tuesday's, that looks like a moved date, and the receipt follows it. To make the link wait, delete and add in separate uploads.

A file may be 25 MiB, and each person may store 20 GiB in 100,000 files. A receipt takes 100 links. A ledger may be 16 MiB, with 50,000 spending entries and 200 on one day. At that size, an upload that edits every entry takes 2 to 7 seconds and up to 750 MB. There may be 200 exemptions, and a note may have 200 characters. With that many, a report on the largest ledger takes up to 1.5 seconds.

Confirming 1,000 receipts on the largest ledger takes under 2 seconds, or up to 4 if thousands of links wait with long payees that are alike. Other writes wait for it. A call that needs 10 seconds gets 422 `over_cpu` and saves nothing, so split it with `from` and `to`. Receipts that all have one amount and long, alike names are the slowest: 10,000 take 5 seconds, and 50,000 are refused. 50,000 ordinary ones take a second.

Two extreme uploads are refused, and change nothing: one that takes 30 seconds (503), as when 200 payees a day are alike for 60 words, and one that would write 64 MiB (413), as when 50,000 links to long payees all begin to wait, or 50,000 waivers with the longest notes all move. Send such edits in several uploads.

## Limits
- A blank or mistyped period, as in `?from=&to=` or `?form=2027-01-01`, makes `POST /proposals/confirm` confirm every year's receipts. The call also makes a link again after it was removed, and a match may delete a waiver or take a tip that's left on an entry.
- Some slips in a ledger are accepted and misread. `Rs.50` is read as 0.50, and a posting behind an indented `#` still counts. Spending is missed after `end coment`, with `Expenses :Food`, with `Expenses $5.00` (one space), with a wide digit such as `５`, and in an account that's tagged `type: Expenses`.
- An amount of spending over 1,000,000,000 gets the whole ledger refused.
- If a file that was cut short lowers an entry below its link, the link waits until it's decided, even after the whole file is uploaded.
- If a stored file is damaged, it can't be uploaded again until its receipt is deleted.
- `GET /reports/decisions` can time out on crowded days with long payees. A smaller `limit` helps.
- Not every join of two files is caught. If the first file's last posting ends with a note, a bracket, a quote or a point, or if the second file's first date is followed by a tab, two spaces or nothing, the two entries are merged.
- A declared expense account has to be written exactly as its postings write it. A posting that stores its accents another way isn't counted as spending.

## What's proved, and what isn't
### Proved, for every input
The proofs trust the server library's sign-in and storage. Most are about the code that a route calls. That the route passes it the right request and caller, and sends back its answer, is only tested.

**Totals.** The amounts assigned from a receipt, including those that wait, never exceed its total. No ledger upload removes a receipt, or changes its file, its details or the sum that's assigned from it.

**Reordering.** If a new ledger has the same entries as the old one, no receipt or link changes. That reordering the text, respelling its amounts or moving its declarations gives the same entries is only tested.

**Ties.** When an edited entry has two equally good successors, every link to it waits with all of its cents, on every receipt. The exception is an entry that was clearly split. A link follows an edit only if that's better than every other edit and split among the new entries, and is divided only if there's just one way to split. No two entries get the same successor. A link that waits stays as it is, except that one whose entry was missing may be confirmed again, for the same entry and cents.
- In the proof, only entries that spend can be successors. That a link waits when its entry may have stopped spending is only tested.
- What counts as a respelled payee, and what makes one successor better than another, are only tested.
- The proof would allow a link to wait needlessly. That a clear edit or split is followed is only tested. So is which of two edited entries gets a successor that both could claim, and when a link that waits is restored.

**Links fit the ledger.** An upload saves just the entries that were read from it. If the links fitted the old ledger, then each confirmed link is to an entry in the new one, and no entry is supported by more than it spent. Every other route keeps that true. Removing a link removes no other. A new link passes its check unless its entry or its receipt has no room for it, it's already there, or it would be the receipt's 101st.
- That a link which passes is then saved, even where it takes a waiver's cents, is only tested. So is that a decision which fits is carried out, and changes no other link.
- The proof supposes that the ledger wasn't replaced between an upload's comparing it and saving. A version number sees to that, and is only tested.

**Obvious matches.** After `POST /proposals/confirm`, every receipt has all the links that it had, confirmed or waiting, and gains just those that the call lists.
- Which links it makes is only tested: that each was its receipt's only `exact` proposal, that no other receipt could take its entry, that the names agree, that the receipt is in the period, and that none is missed. So are the list's order and `left`.

**Old ids.** Entries that an older version saved get new ids at the next upload. That loses no receipt and no assigned cent. Nor does restoring a link that went missing under an old id, and the links still fit the ledger after it.
- That either finds the right entry is only tested. That the links fit once the ids have changed is checked as the upload is saved. "Reordering", "Ties" and "Links fit the ledger" cover the rest of that upload, but not these two steps.

**Each cent counts once.** For each entry, and in the totals, the supported, waived, exempt and unsupported cents add up to what was spent, and none is negative. Exemptions take no cents from receipts or a waiver, and no more than they cover.
- The proof supposes that the entry's links and waiver fit it, which is checked at every change. Which exemptions apply, what they cover, and which entries a report counts are only tested.

**Waivers.** No upload adds to the waivers' cents, counting those that wait. A waiver is accepted only if its entry's receipts leave room for it. Saving, shrinking, carrying or restoring one changes nothing but waivers.
- That an upload keeps a waiver, and takes it to the right entry, is only tested. So is that a waiver never blocks a link, and shrinks by just enough to make room for it.
- That waivers and exemptions never affect a proposal, or where an upload takes a link, is only tested. So is that deleting a waiver, or adding or deleting an exemption, changes nothing else.

**A bookkeeper remains.** The check before a bookkeeper is removed passes only if there's another. Only the code in src/main.stet, which starts the server, can ask for that removal.
- That the removal obeys the check, and that `DELETE /people/:id` refuses to remove a bookkeeper, are only tested.

**Who changes what.** Only the bookkeeper changes the ledger, a link, an exemption or a waiver. A family member changes only their own unlinked receipts, and the accountant changes no receipt.

**What a family member is told.** When they ask for a receipt or its file, the answer or the refusal depends only on their own receipt with that id: what they uploaded, its details, and how much of it is assigned. So does whether they're allowed to correct or delete it. Their list has only their own receipts, with no links.
- The list's order and pages, the rest of a write's reply, and the other routes are only tested.
- They can still learn some things. If `POST /proposals/confirm` links a receipt that they made up, its assigned cents tell them that the ledger has such a charge. The refusal of a duplicate tells someone who has the very same file that it's stored. Nothing checks how long a reply takes, and their list takes longer the more receipts the household has.

### Checked at every change
A change is refused unless the confirmed links that it touches fit the ledger. This backs up the proof above, and uses the totals that the store's index keeps. That those agree with the links is only tested.

It's also refused if it leaves an entry with two confirmed waivers, or with one for more than its receipts leave, or leaves one on an entry that's gone.

### Only tested
- **Reading the ledger.** Drawn entries are written in random orders and layouts, with declared accounts, other directives, comments, balances, notes and any spelling of their amounts, and have to give the same ids and their known spending. A damaged journal that's accepted has to spend what a plain reader finds in it, and one with a lookalike character or a misplaced line has to spend just what was written. One in which a posting runs into an entry has to be refused at that line. Commas are tried under `commodity` directives of many forms.
- **Following edits.** Random uploads to a crowded ledger are compared, link for link and waiver for waiver, with a plain model of NOTES.md. Other tests make edits, splits and ties whose right outcome is known, and check that no entry takes a successor that a waiting one could claim.
- **Obvious matches.** On drawn ledgers with links and waivers, the call has to do just what reading each receipt's proposals and confirming by hand would. It must never take an entry that another receipt is offered as `exact`, link names that an upload tells apart, or confirm more for being given a period. A script times it on the largest ledger, with 50,000 links that wait.
- **The largest ledger.** A script edits and moves all of its entries. Replacing them with wholly different long payees on the same days is too slow for the usual tests, so run `slow/run.sh` for that.
- **Exemptions.** Drawn entries in random layouts have to be covered for just what was written in the exempt accounts. The search for payees is compared with a plain one. Drawn payees are written in any case, spacing and stored form, and have to be found just where their letters are. Accounts are tried with their accents stored either way. A script times the three reports on the largest ledger.
- **Data with old ids.** Drawn ledgers are saved with those, and every link that fits has to be kept or restored, on an entry of its own. So does every waiver.
- **Removing a bookkeeper.** Random restarts add and remove them, and just those who were removed have to be shut out.
- **Who may read what.** Every route is tried by every role. A family member also tries them all in pairs of worlds that differ only in the ledger, a link, an excuse or someone else's receipt, and has to be sent the same bytes.
- Proposals, the reports, managing people, simultaneous requests, and surviving crashes and disk faults.
