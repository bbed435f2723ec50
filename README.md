# Shared Index Editor

An HTTP service where indexers edit a book's index together. SPEC.md describes it.
