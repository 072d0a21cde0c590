# Receipts for a Changing Ledger

An HTTP receipt store that attaches files to entries in a plain text ledger.
