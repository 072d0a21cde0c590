// The JSON that more than one script sends or reads. Each type has only the fields that they use.
import json { Json }

pub data Share is Json { entry_id: Text, cents: Int }
pub data NewLinks is Json { links: List<Share> }

// A receipt, an entry or anything else that has an id.
pub data Listed is Json { id: Text }
pub data Page is Json { items: List<Listed>, next: Text? }

pub data Uploaded is Json { entries: Int, receipts_waiting: Int }
