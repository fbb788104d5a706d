# copywatch

Shows the progress of a silent copy of a folder tree. SPEC.md describes it.
