# Nightly Indexing Reports

Indexes a queue of powder diffraction patterns, and emails each submitter their best cells.
