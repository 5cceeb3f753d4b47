# Sea Time Toward Promotion

A library that folds a seafarer's voyages into qualifying service for each certificate, and a small command that drives it.
