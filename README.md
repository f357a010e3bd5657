# Quilt Block Swap Exchange

An HTTP service on Postgres that deals out quilters' swapped blocks. SPEC.md has the brief.
