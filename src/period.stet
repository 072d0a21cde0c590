// The dates that a report or the confirming call is limited to.
import time
import server/http

// Both dates are included.
pub data Period { from: time.Date?, to: time.Date? }
pub Period is http.Query
