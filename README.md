# Answering the Crop Circles

A cooperative puzzle game, played over a plain line-by-line TCP connection.
