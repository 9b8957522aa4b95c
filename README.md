# Split Tender Awards

An HTTP service on Postgres that compares sealed supplier bids line by line, awards quantities among
several bidders, and reopens whatever a winner turns down.
