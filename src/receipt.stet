// A receipt: its file, and what its uploader says is on it.
import json { Json }
import time
import server/attachments
import ./money { Cents }

pub type Merchant = Text where not it.is_blank() and it.char_count() <= 200

pub data Details { date: time.Date, merchant: Merchant, total_cents: Cents }
pub Details is Json

pub data Upload { member_id: Text, file: attachments.File, media_type: Text }

pub data Receipt { upload: Upload, details: Details }
