// Finds the vines in aerial images of a vineyard, and scores each one for water stress.
