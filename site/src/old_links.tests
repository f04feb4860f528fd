// Links that the page has written, each without its address. People keep links, so these have to go
// on meaning the same, and none of them may be edited.

// All of these but the last have just "Line 1", from (40, 60) to (120, 60) and 10 mm above.
pub const version_1 = "AQABAAZMaW5lIDEETAPoA-gAAAACAZACWASwAlg"

pub const version_2_fine = "AgAAAAEABkxpbmUgMQRMA-gD6AAAAAIBkAJYBLACWA"
pub const version_2_medium = "AgABAAEABkxpbmUgMQRMA-gD6AAAAAIBkAJYBLACWA"
pub const version_2_by_hand = "AgACAAEABkxpbmUgMQRMA-gD6AAAAAIBkAJYBLACWA"

pub const version_3_by_hand_exact = "AwACAAAAAQAGTGluZSAxBEwD6APoAAAAAgGQAlgEsAJY"
pub const version_3_fine_two_mm = "AwAAAAEAAQAGTGluZSAxBEwD6APoAAAAAgGQAlgEsAJY"
pub const version_3_medium_five_mm = "AwABAAIAAQAGTGluZSAxBEwD6APoAAAAAgGQAlgEsAJY"

// This is at By hand and Exact, and the line is favored.
pub const version_3_favored = "AwACAAAAAQAGTGluZSAxBEwD6APoAAQAAgGQAlgEsAJY"

// A curve from before the pen smoothed out the steps of a pixel.
pub const unsmoothed_curve =
  "AwACAAAAAQAFQ3VydmUEfgPoA-gAAAAMAx8B9AMwAfQDTgH9A04CAQNUAgEDYgILA2gCFQNsAhUDcgIiA3YCIgN2AikDeQIp"
