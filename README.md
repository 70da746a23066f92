# Confidential Catch Tables

An HTTP service where abalone divers pool their logbooks into summary tables that don't give away
anyone's fishing spots. It's being built: NOTES.md has the rules that it has to keep.
