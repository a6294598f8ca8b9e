# Patch supersedence approval server
A TCP server that tells hosts which patches to install. SPEC.md describes it.
