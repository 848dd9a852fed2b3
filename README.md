# neighbors

Links points that have nothing between them.
