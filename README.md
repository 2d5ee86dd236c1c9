# tolerantmap

A Stet package: a map for measured numeric keys, which treats nearby readings as one entry.
