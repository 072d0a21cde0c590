// A link assigns part of a receipt's total to an entry.
import json { Json }
import ./money { Cents }

pub data Share is Json { entry_id: Text, cents: Cents }

pub data Link { entry_id: Text, cents: Cents }
