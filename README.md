# forecaster
Says exactly how many bytes deleting any run of backups would free. SPEC.md describes it.
