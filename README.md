# Receipts for a Changing Ledger

This is an HTTP receipt store for a household that keeps its accounts in a plain text ledger, which is a journal of Ledger or hledger. Family members upload their receipts, and the bookkeeper uploads the ledger and links each receipt to the entries that paid for it. An accountant can read everything, and change nothing.

The ledger needs no identifiers. When its entries are edited, split or reordered, the server works out what became of each one, and the links follow. Where it can't tell, a link waits for the bookkeeper. Reports list the spending that has no receipt, the receipts that aren't used, and the links that wait.

## Running it
Build the server, and start it:

    stet build
    BOOKKEEPER_NAME=bea BOOKKEEPER_PASSWORD='a long password' tmp/main

Those two settings create the bookkeeper, and are needed only at the first start. The server listens on `HOST` and `PORT` (127.0.0.1:8080), and keeps everything in the folder `DATA` (data).

In another shell, log in. `field` picks a value out of a reply, and `api` sends a request as the bookkeeper.

    url=127.0.0.1:8080
    field() { grep -o "\"$1\":\"[^\"]*" | head -1 | cut -d'"' -f4; }
    token=$(curl -s $url/login --json '{"name":"bea","password":"a long password"}' | field token)
    api() { curl -s -H "Authorization: Bearer $token" "$@"; echo; }

Upload a ledger and a receipt:

    printf '2027-01-05 CORNER GROCER 12\n  Expenses:Food  $42.10\n  Assets:Bank\n' > home.journal
    api -T home.journal $url/ledger

    echo 'Corner Grocer, total 42.10' > receipt.txt
    receipt=$(api -H 'Content-Type: text/plain' --data-binary @receipt.txt \
      "$url/receipts?date=2027-01-05&merchant=Corner+Grocer&total_cents=4210" | field id)

Ask which entry the receipt may be for, and confirm the link:

    entry=$(api $url/receipts/$receipt/proposals | field entry_id)
    api $url/receipts/$receipt/links --json '{"links":[{"entry_id":"'$entry'","cents":4210}]}'

Now change the entry's date, payee and account, and upload the ledger again:

    printf '2027-01-06 * Corner Grocer\n  Expenses:Home  $42.10\n  Assets:Bank\n' > home.journal
    api -T home.journal $url/ledger
    api $url/receipts/$receipt

The link has followed. Its `status` is still `confirmed`, and its `entry_id` now begins with 2027-01-06.

You can also confirm all of a month's obvious matches at once, excuse spending that needs no receipts, see the year's totals, and add a person as `family` or `accountant`:

    api -X POST "$url/proposals/confirm?from=2027-01-01&to=2027-01-31"
    api $url/exemptions --json '{"note":"on the lease","account":"Expenses:Home:Rent"}'
    api "$url/reports/totals?from=2027-01-01&to=2027-12-31"
    api $url/people --json '{"name":"ann","password":"her first password","role":"family"}'

## How it works
NOTES.md has the exact rules for each of these.

**The ledger.** Each upload replaces the whole ledger, which has to be in one file and one currency. Keep past years in it, or their links will wait. If you join several files to make it, end each with a line feed. An entry's id comes from what it says, so an edit gives it a new one.

**Links.** A link assigns some of a receipt's cents to an entry. After an upload, it may wait for one of four reasons:
- `missing`: nothing in the new ledger looks like its entry.
- `ambiguous`: it isn't clear which new entry its entry became.
- `lowered`: the entry now spent less than its links assign.
- `split`: the entry was split, and the link was for only part of it.

**Proposals.** The server proposes entries for each unused receipt, and for each link that waits. A proposal is `exact` if one entry has the receipt's merchant, and that entry's other receipts leave just the cents that this one has unassigned. `POST /proposals/confirm` links a receipt if it has only one `exact` proposal, the names agree closely, and no other receipt could take that entry. It counts the period's other unused receipts in `left`.

**Excuses.** A waiver excuses part of one entry, as when its receipt is lost. An exemption is a standing rule, which applies to each entry that meets all of its conditions:
- `account`: the entry spends in that account or a subaccount. Only those postings are excused.
- `payee`: the entry's payee contains that text, in any case.
- `up_to_cents`: the whole entry spent at most that much.
- `tip_percent`: what its receipts leave is at most that percentage of what they support.

An entry's `cents` are divided into `supported_cents`, `waived_cents`, `exempt_cents` and `unsupported_cents`, which are filled in that order.

## Routes
The bookkeeper may use them all, and the accountant may use every GET. Family members upload receipts, and read, correct and delete their own. Everyone logs in and out, and changes their own password.

| Route | What it does |
|-|-|
| `POST /login`, `POST /logout` | Takes `{name, password}`, and returns a bearer `token`. Logging out ends its session |
| `POST /password` | Takes `{password, new_password}`, and returns a new `token` |
| `GET /people`, `POST /people`, `DELETE /people/:id` | Lists, adds and removes people |
| `POST /receipts?date=&merchant=&total_cents=` | Stores the body as a receipt's file |
| `GET /receipts`, `GET /receipts/:id`, `GET /receipts/:id/file` | Receipts with their links, and a receipt's file |
| `PUT /receipts/:id`, `DELETE /receipts/:id` | Corrects `{date, merchant, total_cents}`. Deletes a receipt that has no links |
| `PUT /ledger`, `GET /ledger` | Replaces the ledger, and carries the links over. Returns its text |
| `GET /entries`, `GET /entries/:id` | The ledger's spending, with each entry's receipts |
| `GET /proposals`, `GET /receipts/:id/proposals` | Matches for every unused receipt, or for one, best first |
| `POST /proposals/confirm?from=&to=` | Confirms the obvious matches of the receipts with those dates. Returns `{confirmed: [{receipt_id, entry_id, cents}], left}` |
| `POST /receipts/:id/links` | Confirms `{links: [{entry_id, cents}]}`, all or none. A proposal's `links` fit here |
| `DELETE /receipts/:id/links/:entry_id` | Removes a confirmed link |
| `POST /receipts/:id/decisions/:entry_id` | Replaces a waiting link with `{links: […]}`, which may add to links that are there. An empty list just frees its cents |
| `GET /exemptions`, `POST /exemptions`, `DELETE /exemptions/:id` | Lists, adds and removes standing exemptions. Each has a `note`, and one or more of `account`, `payee`, `up_to_cents` and `tip_percent` |
| `GET /waivers?status=`, `POST /waivers` | Lists waivers, or just the `waiting` or `confirmed` ones. Waives part of one entry, by `{entry_id, cents, note}` |
| `PUT /waivers/:id`, `DELETE /waivers/:id` | Replaces a waiver, waiting or not. Removes one |
| `GET /reports/unsupported?from=&to=` | Spending that's neither supported by receipts nor excused |
| `GET /reports/excused?from=&to=` | Entries with waived or exempt cents, each with the notes that are its `excuses` |
| `GET /reports/totals?from=&to=` | The period's `cents`, and how many are supported, waived, exempt and unsupported |
| `GET /reports/unused` | Receipts that aren't fully assigned |
| `GET /reports/decisions` | Links that wait, each with its reason and with proposals |

Amounts are whole cents, and `from` and `to` are optional. An error is `{error, message}`. A list is `{items, next}`: pass `next` as `cursor` for the following page, with a `limit` of up to 200. `GET /people` has no pages, and returns just `{items}`.

## Replacing a bookkeeper
If a bookkeeper's login is stolen, start the server with a new name and password, and the old name in `REMOVE_BOOKKEEPER`:

    BOOKKEEPER_NAME=cleo BOOKKEEPER_PASSWORD='another password' REMOVE_BOOKKEEPER=bea tmp/main

The old one's tokens and password stop working, and their receipts and all links stay. So do the people that they added, so check `GET /people` for anyone that a thief let in.

## Limits
- A blank or mistyped period, as in `?from=&to=` or `?form=2027-01-01`, makes `POST /proposals/confirm` confirm every year's receipts. The call also makes a link again after it was removed, and a match may delete a waiver or take a tip that's left on an entry.
- Some slips in a ledger are accepted and misread. `Rs.50` is read as 0.50, and a posting behind an indented `#` still counts. Spending is missed after `end coment`, with `Expenses :Food`, with `Expenses $5.00` (one space), with a wide digit such as `５`, and in an account that's tagged `type: Expenses`.
- An amount of spending over 1,000,000,000 gets the whole ledger refused.
- If a file that was cut short lowers an entry below its link, the link waits until it's decided, even after the whole file is uploaded.
- If a stored file is damaged, it can't be uploaded again until its receipt is deleted.
- `GET /reports/decisions` can time out on crowded days with long payees. A smaller `limit` helps.
- Not every join of two files is caught. If the first file's last posting ends with a note, a bracket, a quote or a point, or if the second file's first date is followed by a tab, two spaces or nothing, the two entries are merged.
- A declared expense account has to be written exactly as its postings write it. A posting that stores its accents another way isn't counted as spending.
- An edit can't always be told from another purchase. If one upload deletes Monday's coffee and adds Tuesday's, the receipt follows it. To make the link wait, delete and add in separate uploads.
- A name with more words counts as the same merchant, so a receipt from "Uber" is confirmed for "Uber Eats".

### Sizes and times
A file may be 25 MiB, and each person may store 20 GiB in 100,000 files. A receipt takes 100 links. There may be 200 exemptions, and a note may have 200 characters. A ledger may be 16 MiB, with 50,000 spending entries and 200 on one day.

An upload's cost depends on the ledger, and some that are within those sizes are refused. These are for an upload that edits all of 50,000 entries, with 200 on each day, on a machine with four cores. Entries have two postings and different amounts, unless the row says otherwise.

| The ledger | Time | Memory |
|-|-|-|
| Short payees that differ | 2 seconds | 200 MB |
| Payees of 270 bytes that differ | 4 seconds, or 10 if all are replaced | 450 MB |
| One payee and one amount throughout | 13 seconds | 200 MB |
| Payees that are alike for 60 words | refused with 503 after 30 seconds | 300 MB |
| Short payees, and 21 postings in each entry | 4 seconds | 800 MB |
| Short payees, and 56 postings in each entry | fails with 500, for lack of memory | 1.5 GB |

An upload also gets 413 if it would write 64 MiB, as when 50,000 links to long payees all begin to wait, or 50,000 waivers with the longest notes all move. After a 413 or a 503 nothing has changed, and you can send the edits in several uploads.

With 200 exemptions, a report on 50,000 entries takes up to 1.5 seconds if they have two postings and payees of 275 bytes.

On a ledger of 50,000 entries, `POST /proposals/confirm` takes 2 seconds for 50,000 receipts with short names and different amounts. It's slowest when all the amounts are equal and the names are long and alike. Then 1,000 receipts take 2 seconds, or 4 if thousands of such links wait, and 10,000 take 5 to 8. Other writes wait for it. A call that needs 10 seconds gets 422 `over_cpu` and saves nothing, so split it with `from` and `to`.

## What's proved, and what's only tested
What's proved holds for every input. What's tested was tried on many. The proofs trust the server library's sign-in and storage. Most are about the code that a route calls, so it's only tested that the route passes on the right request and caller, and sends back the answer.

### Totals
**Proved:** The amounts assigned from a receipt never exceed its total, counting links that wait. No upload of a ledger removes a receipt, or changes its file, its details or the sum that's assigned from it.

### Reordering
**Proved:** If a new ledger has the same entries as the old one, no receipt or link changes.

**Only tested:** Reordering the text, respelling its amounts or moving its declarations gives the same entries.

### Edits and ties
An edited entry's successors are the new entries that it may have become.

**Proved:**
- When an entry has two equally good successors that spend, and wasn't clearly split, every link to it waits with all of its cents.
- A link follows an edit only if that's better than every other edit and split. It's divided only if there's just one way to split.
- No two entries get the same successor.
- A link that waits stays as it is, unless its entry was missing. Then it may be confirmed again, for the same entry and cents.

**Only tested:**
- A clear edit or split is followed. The proof would allow a link to wait needlessly.
- Payees count as respelled, and one successor as better than another, as NOTES.md says.
- A successor that two edited entries could claim goes to the right one, or to neither.
- A link waits if its entry may have stopped spending, and is restored when its missing entry comes back.

### Links fit the ledger
Links fit if each confirmed one is to an entry in the ledger, and no entry is supported by more than it spent.

**Proved:**
- An upload saves just the entries that were read from it.
- If the links fit, they still do after an upload, and after every other route.
- Removing a link removes no other.
- A new link passes its check unless its entry or its receipt has no room for it, it's already there, or it would be the receipt's 101st.

**Checked at every change:** A change is refused unless the links that it touches fit.

**Only tested:**
- No other upload comes between an upload's comparing the ledgers and its saving. The proof depends on that.
- The totals in the store's index, which the check uses, agree with the links.
- A link that passes is saved, even where it takes a waiver's cents.
- A decision that fits is carried out, and changes no other link.

### Obvious matches
**Proved:** After `POST /proposals/confirm`, every receipt has all the links that it had, confirmed or waiting, and gains just those that the call lists.

**Only tested:** The call makes the right links, misses none, lists them in order and counts `left` correctly. On random ledgers, it has to do just what reading each receipt's proposals and confirming by hand would.

### Each cent counts once
**Proved:** For each entry, and in the totals, the supported, waived, exempt and unsupported cents add up to what was spent, and none is negative. Exemptions take no cents from receipts or a waiver, and no more than they cover.

**Checked at every change:** An entry has at most one confirmed waiver, for no more than its receipts leave, and an entry that's gone has none. The proof depends on this, and on the links' fitting.

**Only tested:** The right exemptions apply, they cover the right postings, and a report counts the right entries.

### Waivers
**Proved:** No upload adds to the waivers' cents, counting those that wait. A waiver is accepted only if its entry's receipts leave room for it. Saving, shrinking, carrying or restoring one changes nothing but waivers.

**Only tested:**
- An upload keeps a waiver, and takes it to the right entry.
- A waiver never blocks a link, and shrinks by just enough to make room for it.
- Waivers and exemptions never affect a proposal, or where an upload takes a link.
- Deleting a waiver, or adding or deleting an exemption, changes nothing else.

### Data from an early version
An early version gave entries other ids. An upload replaces those in two extra steps: it gives the saved entries new ids, and it restores links that went missing under old ones. The proofs about reordering, ties and fitting cover the rest of that upload, but not these steps.

**Proved:** Neither step loses a receipt or an assigned cent. If the links fit before the second step, they fit after it.

**Checked at every change:** The links fit once the ids have changed.

**Only tested:** Each step takes links and waivers to the right entries.

### Who changes what
**Proved:** Only the bookkeeper changes the ledger, a link, an exemption or a waiver. A family member changes only their own unlinked receipts, and the accountant changes no receipt. Only src/main.stet, which starts the server, can ask to remove a bookkeeper, and the check before that passes only if there's another.

**Only tested:** The removal obeys that check, and `DELETE /people/:id` refuses to remove a bookkeeper.

### What a family member is told
**Proved:** When they ask for a receipt or its file, the answer or the refusal depends only on their own receipt with that id: what they uploaded, its details, and how much of it is assigned. So does whether they may correct or delete it. Their list has only their own receipts, with no links.

**Only tested:** The list's order and pages, the rest of a write's reply, and the other routes tell them nothing more. They try every route on pairs of servers that differ only in something hidden, and have to be sent the same bytes.

**They can still learn three things:**
- If `POST /proposals/confirm` links a receipt that they made up, they learn that the ledger has such a charge.
- If they have the very same file as someone else, the refusal of a duplicate tells them that it's stored, and lets them test guesses at its date and total.
- Their list takes longer the more receipts the household has. Nothing checks how long a reply takes.

### The rest is only tested
- **Reading the ledger.** Random entries are written in random layouts, and have to give the same ids and their known spending. A damaged journal has to be refused, or spend what a plain reader finds in it.
- **Following edits.** Random uploads to a crowded ledger are compared with a plain model of NOTES.md, link for link and waiver for waiver.
- **Roles.** Every route is tried by every role.
- **The largest ledger.** Scripts edit and move all of its entries, and time the reports and the confirming call. `slow/run.sh` replaces all of its payees, which is too slow for the usual tests.
- Proposals, the reports, managing people, simultaneous requests, crashes and disk faults have tests too.

To run the proofs and the tests, use `stet prove` and `stet test --scripts`. AGENTS.md says where things are in the code.
