# Receipts for a Changing Ledger

An HTTP receipt store for one household. It attaches files to the entries of a plain text ledger (a Ledger or hledger journal), with no identifiers in the ledger, and keeps them attached as entries are edited, split and reordered. Where it can't tell what became of an entry, the link waits for the bookkeeper.

## Running it
    stet build
    BOOKKEEPER_NAME=bea BOOKKEEPER_PASSWORD='a long password' tmp/main

Those two settings create the bookkeeper, and are needed only at the first start. It listens on `HOST` and `PORT` (127.0.0.1:8080), and keeps everything in the folder `DATA` (data).

In another shell, log in, and upload a ledger and a receipt:

    url=127.0.0.1:8080
    field() { grep -o "\"$1\":\"[^\"]*" | head -1 | cut -d'"' -f4; }
    token=$(curl -s $url/login --json '{"name":"bea","password":"a long password"}' | field token)
    api() { curl -s -H "Authorization: Bearer $token" "$@"; echo; }

    printf '2027-01-05 CORNER GROCER 12\n  Expenses:Food  $42.10\n  Assets:Bank\n' > home.journal
    api -T home.journal $url/ledger

    echo 'Corner Grocer, total 42.10' > receipt.txt
    receipt=$(api -H 'Content-Type: text/plain' --data-binary @receipt.txt \
      "$url/receipts?date=2027-01-05&merchant=Corner+Grocer&total_cents=4210" | field id)

Confirm the proposed match, edit the ledger, and see that the link has followed:

    entry=$(api $url/receipts/$receipt/proposals | field entry_id)
    api $url/receipts/$receipt/links --json '{"links":[{"entry_id":"'$entry'","cents":4210}]}'

    printf '2027-01-06 * Corner Grocer\n  Expenses:Home  $42.10\n  Assets:Bank\n' > home.journal
    api -T home.journal $url/ledger
    api $url/receipts/$receipt

Add the rest of the household, as `family` or `accountant`:

    api $url/people --json '{"name":"ann","password":"her first password","role":"family"}'

## Routes
The bookkeeper may use them all. The accountant may use every GET. Family members upload receipts, and read, correct and delete their own. Everyone logs in and out, and changes their own password.

| Route | What it does |
|-|-|
| `POST /login`, `POST /logout` | Takes `{name, password}`, and returns a bearer `token`. Ends its session |
| `POST /password` | Takes `{password, new_password}`, and returns a new `token` |
| `GET /people`, `POST /people`, `DELETE /people/:id` | Lists, adds and removes people |
| `POST /receipts?date=&merchant=&total_cents=` | Stores the body as a receipt's file |
| `GET /receipts`, `GET /receipts/:id`, `GET /receipts/:id/file` | Receipts with their links, and a receipt's file |
| `PUT /receipts/:id`, `DELETE /receipts/:id` | Corrects `{date, merchant, total_cents}`. Deletes a receipt that has no links |
| `PUT /ledger`, `GET /ledger` | Replaces the ledger, and carries the links over. Returns its text |
| `GET /entries`, `GET /entries/:id` | The ledger's spending, with each entry's receipts |
| `GET /proposals`, `GET /receipts/:id/proposals` | Matches for every unused receipt, or for one, best first |
| `POST /receipts/:id/links` | Confirms `{links: [{entry_id, cents}]}`, all or none. A proposal's `links` fit here |
| `DELETE /receipts/:id/links/:entry_id` | Removes a confirmed link |
| `POST /receipts/:id/decisions/:entry_id` | Replaces a waiting link with `{links: […]}`. An empty list just frees its cents |
| `GET /reports/unsupported?from=&to=` | Spending that receipts don't cover. The dates are optional |
| `GET /reports/unused` | Receipts that aren't fully assigned |
| `GET /reports/decisions` | Links that wait, each with its reason and with proposals |

Amounts are whole cents. A list is `{items, next}`: pass `next` as `cursor` for the following page, with a `limit` of up to 200. An error is `{error, message}`. An entry's id comes from what it says, so an edit gives it a new one.

A link waits because its entry is `missing`, its successor is `ambiguous`, the entry was `lowered` below its links, or the entry was `split` and the link was for only part of it. NOTES.md has the exact rules for ledgers, successors and proposals.

A file may be 25 MiB, and each person may store 20 GiB. A receipt takes 100 links. A ledger may be 16 MiB, with 50,000 spending entries and 200 on one day. At that size, an upload that edits every entry takes 2 to 9 seconds and about 600 MB.

## What's proved, and what isn't
Proved, for every input:
- The amounts assigned from a receipt, including those that wait, never exceed its total.
- If a new ledger has the same entries as the old one, no receipt or link changes. That reordering the text gives the same entries is only tested.
- Of two successors that are equally good, neither is chosen, and a link whose entry has no clear successor waits with all of its cents. Finding the successors, judging how good each is, and passing the verdict on to each receipt are only tested.
- No ledger upload removes a receipt, or changes its file, its details or the sum that's assigned from it.
- Only the bookkeeper changes the ledger or a link. A family member changes only their own unlinked receipts, and the accountant changes no receipt.

Checked at every change, which is refused if it fails: each confirmed link is to an entry in the latest ledger, and an entry's links don't exceed what it spent.

Only tested: reading the ledger, proposals, the reports, who may read what, managing people, simultaneous requests, and surviving crashes and disk faults. The proofs trust the server library's sign-in and storage.
